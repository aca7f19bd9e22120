// How `retry` reaches a run: by a file for each parcel, which the run takes away. Only the run
// writes the journal, so that it never has to wait for another process.
//
// A request never overrules an `aside` file. It only makes the run look at the parcel again.
import io
import ./layout { Part }
import ./room
import ./spares
import ./spool { Spool }

// Puts the parcels back, durably.
pub fn send(spool: Spool, numbers: [Int]) {
  claim if succeeds {
    io.Folder.sync(path: "") returned _ and io.Folder.sync(path: layout.parcels) returned _
  }

  for number in numbers { room.use_reserve_for(spool, () => send_one(spool, number)) }

  spool.top.sync()
  spool.top.sync(layout.parcels)
}

// With a rename, no kill can leave a parcel put back and the run unaware of it.
fn send_one(spool: Spool, number: Int) {
  claim before make_request(_, owner, part) {
    owner == number and part is :aside | :spare | :failure
  }

  claim before io.Folder.open_to_write(_, path, _, _) { path == layout.order(number, :retry) }

  if make_request(spool, number, :aside) { return }
  _ = spool.top.open_to_write(layout.order(number, :retry), durable: false) catch e {
    if e.reason is not :full { fail e }
    for part in spares.parts_below(:request) {
      if make_request(spool, number, part) { return }
    }

    // A parcel that has been delivered or written off meanwhile needs no request.
    if spool.top.exists(layout.file(number, :records)) { fail e }
    return
  }
}

// Makes a request of one of the parcel's files. Returns false if it has no such file.
fn make_request(spool: Spool, number: Int, part: Part) -> Bool {
  claim before io.Folder.rename(_, from, to, _) {
    from == layout.file(number, part) and to == layout.order(number, :retry)
  }

  request = layout.order(number, :retry)
  spool.top.rename(layout.file(number, part), request, durable: false) catch e {
    if e.reason is :missing { return false }
    fail e
  }

  true
}

// Takes away this parcel's request, even during a stop, and returns whether there was one. No other
// task runs meanwhile.
pub fn collect(spool: Spool, number: Int) -> Bool {
  claim before io.Folder.rename(_, from, to, _) {
    from == layout.order(number, :retry) and to == layout.file(number, :spare)
  }

  request = layout.order(number, :retry)
  if not spool.top.exists(request) { return false }

  // If the request is the only file that the parcel has to spare, it becomes the empty one.
  // Removing it would let the input take that room, and a new file might not fit.
  if spares.is_lacking(spool, number, besides: :request) {
    spool.top.rename(request, layout.file(number, :spare), durable: false) catch e {
      if e.reason is not :missing | :full { fail e }
      spool.remove_request(number)
    }
  } else {
    spool.remove_request(number)
  }

  true
}
