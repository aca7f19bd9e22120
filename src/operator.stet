// What an operator can do to a parcel, with or without a run on the spool.
import io
import ./closed_parcel { Changed, Stored, Unfinished }
import ./layout { Part }
import ./ledger { Ledger, Parcel }
import ./reading
import ./requests
import ./spool { Spool }
import ./turns { Turn }
import ./write_offs

pub type Refusal =
  | unknown(Int)
  | delivered(Int)
  | written_off(Int)
  | being_tried(Int)
  | damaged(Int)

pub Refusal is Shown {
  fn text(self) -> LogLine {
    match self {
      :unknown(number) => "there's no parcel {number}"
      :delivered(number) => "parcel {number} has been delivered"
      :written_off(number) => "parcel {number} has been written off"
      :being_tried(number) => "a try of parcel {number} is running"
      :damaged(number) => "can't show parcel {number}: {Changed {}}"
    }
  }
}

fn read_ledger(spool: Spool) -> Ledger { reading.for_command(spool, spool.list()).ledger }

// Fails unless the parcel is waiting or set aside.
fn find_waiting(spool: Spool, number: Int) -> Parcel {
  claim if succeeds {
    any read_ledger(_) returned ledger { ledger.waiting.get(number) == result }
  }

  ledger = read_ledger(spool)
  if ledger.waiting.get(number) is some(parcel) { return parcel }
  if ledger.written_off.has(number) { fail Refusal.written_off(number) }
  if 1 <= number <= ledger.numbering.parcels { fail Refusal.delivered(number) }
  fail Refusal.unknown(number)
}

pub fn show(spool: Spool, number: Int) {
  claim never uses files except [files.read]

  parcel = find_waiting(spool, number)
  Stored { header, records } = closed_parcel.open(spool, number)
  io.with_stdout(add => {
    closed_parcel.copy_out(parcel, header, records, add) catch Changed(_) | Unfinished(_) {
      fail Refusal.damaged(number)
    }
  })
}

// With no number, it puts back every parcel that's waiting or set aside.
pub fn retry(spool: Spool, only: Int?) {
  claim before requests.send(_, numbers) {
    if only is some(number) {
      numbers == [number] and find_waiting(number: number) returned _
    }
  }

  if only is some(number) {
    _ = find_waiting(spool, number)
    requests.send(spool, [number])
  } else {
    requests.send(spool, read_ledger(spool).waiting.keys().sorted())
  }
}

pub fn write_off(spool: Spool, number: Int, reason: [u8]) {
  claim before give_up(_, given, _) {
    given == number and Turn.between_tries(number: number) returned some(_)
  }

  claim if succeeds { write_offs.record(number: number, reason: reason) returned _ }

  // Taking a turn may make a file, so that's left until the parcel is known to be there.
  _ = find_waiting(spool, number)
  _turn = Turn.between_tries(spool, number) else fail Refusal.being_tried(number)
  give_up(spool, number, reason)
}

// The caller has the parcel's turn, so nothing can deliver it between the check and the record.
fn give_up(spool: Spool, number: Int, reason: [u8]) {
  claim before write_offs.record(_, recorded, _) {
    recorded == number
      and find_waiting(number: number) returned _
      and io.Folder.sync(path: layout.journal) returned _
  }

  // Its files stay until the write-off is recorded, and no other parcel's are touched.
  claim before Spool.remove(_, removed, _, _) {
    removed == number and write_offs.record(number: number) returned _
  }

  // The run that closed the parcel may not have synced that yet, and takes it back if it can't.
  spool.top.sync(layout.journal)
  _ = find_waiting(spool, number)
  write_offs.record(spool, number, reason)
  for part in Part.all { spool.remove(number, part) }
  spool.remove_request(number)
  spool.top.sync(layout.parcels)
}
