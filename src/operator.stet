// What an operator can do to a parcel, with or without a run on the spool.
import io
import ./attempt { Undelivered }
import ./journal
import ./ledger { Ledger, Parcel }
import ./requests
import ./spool { Spool }

pub type Refusal = unknown(Int) | delivered(Int) | damaged(Int)

pub Refusal is Shown {
  fn text(self) -> LogLine {
    match self {
      :unknown(number) => "there's no parcel {number}"
      :delivered(number) => "parcel {number} has been delivered"
      :damaged(number) => "can't show parcel {number}: {Undelivered.damaged}"
    }
  }
}

fn read_ledger(spool: Spool) -> Ledger { journal.replay(io.open(spool.journal())).0 }

// Fails unless the parcel is waiting or set aside.
fn find_waiting(spool: Spool, number: Int) -> Parcel {
  ledger = read_ledger(spool)
  if ledger.waiting.get(number) is some(parcel) { return parcel }
  if 1 <= number <= ledger.numbering.parcels { fail Refusal.delivered(number) }
  fail Refusal.unknown(number)
}

pub fn show(spool: Spool, number: Int) {
  claim never uses files except [files.read]

  parcel = find_waiting(spool, number)
  file = io.open(spool.file(number, :records))
  io.with_stdout(add => attempt.copy_out(parcel, file, add)) catch Undelivered(_) {
    fail Refusal.damaged(number)
  }
}

// With no number, it puts back every parcel that's waiting or set aside.
pub fn retry(spool: Spool, only: Int?) {
  claim before requests.send(_, numbers) {
    if only is some(number) {
      numbers == [number] and find_waiting(number: number) returned _
    }
  }

  if only is some(number) {
    _ = find_waiting(spool, number)
    requests.send(spool, [number])
  } else {
    requests.send(spool, read_ledger(spool).waiting.keys().sorted())
  }
}
