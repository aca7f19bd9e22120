// What a spool's files show of its parcels. If the journal has lost its end, only they can tell.
// A run that went on would give out numbers again, and the manifest would hide parcels.
import ./journal { Damaged }
import ./layout { Part }
import ./ledger { Ledger }
import ./spool { Spool }

// These have to be found before the journal is read. Whatever a run has done meanwhile, the journal
// then has every parcel that they show to be closed. `open` is the last parcel with records, unless
// its files show that it was closed.
pub type Traces { files: List<(Int, Part)>, open: Int?, pub readonly written_off: List<Int> }

pub fn Traces.find(spool: Spool, files: [(Int, Part)]) -> Traces {
  last = files.last_where(((_, part)) => part is :records)?.0
  Traces {
    files,
    open: if last is some(number) and may_be_open(spool, files, number) { number } else { none },
    written_off: spool.list_orders(:written_off),
  }
}

// Only closing a parcel leaves it with records and no marks. But a listing can miss the marks of a
// parcel that's opened meanwhile, so this looks for them again.
fn may_be_open(spool: Spool, files: [(Int, Part)], number: Int) -> Bool {
  files.has((number, :marks))
    or spool.top.stat(layout.file(number, :records))?.size is none | some(0)
    or spool.top.exists(layout.file(number, :marks))
}

// Fails if they show a parcel that the journal should have, and doesn't.
pub fn Traces.check(self, journaled: Ledger) {
  // No parcel that's on disk is unknown, except one that's still being filled.
  claim if succeeds {
    every file in @files {
      file.0 <= journaled.numbering.parcels or file.1 is not :records or @open == file.0
    }
  }

  next = journaled.numbering.parcels + 1
  for (number, part) in @files {
    is_closed = part is :aside or (part is :records and @open != number)
    if number > next or (number == next and is_closed) { fail forgotten(number) }
  }

  if @written_off.last() is some(number) and number >= next { fail forgotten(number) }
}

// Whether they show that the parcel after the journal's last was still open.
pub fn Traces.show_open_parcel(self, journaled: Ledger) -> Bool {
  @open == journaled.numbering.parcels + 1
}

fn forgotten(number: Int) -> Damaged {
  Damaged { problem: "parcel {number} is missing from the journal" }
}
