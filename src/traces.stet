// What a spool's files show of its parcels. If the journal has lost its end, only they can tell.
// A run that went on would give out numbers again, and the manifest would hide parcels.
import io
import ./journal { Damaged }
import ./layout { Part }
import ./ledger { Ledger }
import ./spool { Spool }
import ./write_offs

// These have to be found before the journal is read. Whatever a run has done meanwhile, the journal
// then has every parcel that they show to be closed.
pub type Traces { files: List<(Int, Part)>, open: Int?, pub readonly written_off: List<Int> }

pub fn Traces.find(spool: Spool, files: [(Int, Part)]) -> Traces {
  last = files.last_where(((_, part)) => part is :records)?.0
  Traces {
    files,
    open: if last is some(number) and may_be_open(spool, files, number) { number } else { none },
    written_off: spool.list_orders(:written_off),
  }
}

// Only closing a parcel leaves it with records and no marks. But a listing can miss the marks of a
// parcel that's opened meanwhile, so this looks for them again.
fn may_be_open(spool: Spool, files: [(Int, Part)], number: Int) -> Bool {
  files.has((number, :marks))
    or spool.top.stat(layout.file(number, :records))?.size is none | some(0)
    or spool.top.exists(layout.file(number, :marks))
}

// Fails if they show a parcel that the journal should have, and doesn't.
pub fn Traces.check(self, journaled: Ledger) {
  // No parcel that's on disk is unknown, except one that's still being filled.
  claim if succeeds {
    every file in @files {
      file.0 <= journaled.numbering.parcels or file.1 is not :records or @open == file.0
    }
  }

  next = journaled.numbering.parcels + 1
  for (number, part) in @files {
    is_closed = part is :aside or (part is :records and @open != number)
    if number > next or (number == next and is_closed) { fail forgotten(number) }
  }

  if @written_off.last() is some(number) and number >= next { fail forgotten(number) }
}

fn forgotten(number: Int) -> Damaged {
  Damaged { problem: "parcel {number} is missing from the journal" }
}

// The ledger, the journal that it came from, and where that journal's last entry ends.
pub data Reading { ledger: Ledger, journal: io.File, end: Size }

// Reads a spool that a run may be using. `files` is what it had a moment ago.
pub fn read_spool(spool: Spool, files: [(Int, Part)]) -> Reading {
  claim never uses files except [files.read]
  claim before journal.replay(_) { Traces.find returned _ }
  claim if succeeds {
    any Traces.check(_, checked) returned _ {
      identical(checked.numbering, result.ledger.numbering)
    }
  }

  traces = Traces.find(spool, files)
  file = spool.top.open(layout.journal) catch e {
    if e.reason is :missing { traces.check(Ledger.new()) }
    fail e
  }

  (journaled, end) = journal.replay(file)
  traces.check(journaled)
  Reading { ledger: write_offs.applied_to(journaled, traces.written_off), journal: file, end }
}
