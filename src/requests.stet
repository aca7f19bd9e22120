// How `retry` reaches a run: by an empty file for each parcel, which the run removes. Only the run
// writes the journal, so that it never has to wait for another process.
//
// A request never overrules an `aside` file. It only makes the run look at the parcel again.
import io
import ./room
import ./spool { Spool }

// Puts the parcels back, durably.
pub fn send(spool: Spool, numbers: [Int]) {
  claim if succeeds {
    io.Folder.sync(path: "") returned _ and io.Folder.sync(path: spool.parcels()) returned _
  }

  for number in numbers { room.use_reserve_for(spool, () => send_one(spool, number)) }

  spool.top.sync()
  spool.top.sync(spool.parcels())
}

// With a rename, no kill can leave a parcel put back and the run unaware of it.
fn send_one(spool: Spool, number: Int) {
  claim before io.Folder.rename(_, from, to, _) {
    from == spool.file(number, :aside) and to == spool.order(number, :retry)
  }

  claim before io.Folder.open_to_write(_, path, _, _) { path == spool.order(number, :retry) }

  request = spool.order(number, :retry)
  spool.top.rename(spool.file(number, :aside), request, durable: false) catch e {
    if e.reason is not :missing { fail e }
    _ = spool.top.open_to_write(request, durable: false)
  }
}

// Removes this parcel's request, even during a stop, and returns whether there was one. No other
// task runs meanwhile.
pub fn collect(spool: Spool, number: Int) -> Bool {
  if not spool.top.exists(spool.order(number, :retry)) { return false }
  spool.remove_request(number)
  true
}
