// Reads a spool. A run and the other commands all find the traces in its files, replay its journal,
// check the one against the other, and apply the write-offs. They differ only because a run has the
// spool's lock, and will change it:
//
// - A run makes a missing journal, and cuts a torn entry off its end. A command only reads it.
// - A run syncs what it has read, since it will remove files by that.
// - A run can tell whether a parcel is open, and so how much a crash could have torn. Beside a
//   command, a run may have opened one since the traces were found, so it allows for that.
import io
import ./journal
import ./layout { Part }
import ./ledger { Ledger }
import ./spool { Spool }
import ./traces { Traces }
import ./write_offs

// The ledger, the journal that it came from, and where that journal's last entry ends.
pub data Reading { ledger: Ledger, journal: io.File, end: Size }

// Reads a spool that a run may be using. `files` is what it had a moment ago.
pub fn for_command(spool: Spool, files: [(Int, Part)]) -> Reading {
  claim never uses files except [files.read]
  claim before journal.replay(_) { Traces.find returned _ }
  claim if succeeds {
    any Traces.check(_, checked) returned _ {
      identical(checked.numbering, result.ledger.numbering)
    }
  }

  traces = Traces.find(spool, files)
  file = spool.top.open(layout.journal) catch e {
    if e.reason is :missing { traces.check(Ledger.new()) }
    fail e
  }

  (ledger, end) = read_ledger(file, traces, has_lock: false)
  Reading { ledger, journal: file, end }
}

// Reads a spool that the caller has locked, and readies its journal for more entries.
pub fn for_run(spool: Spool, files: [(Int, Part)]) -> Ledger {
  // A parcel stops waiting only by the journal's word, or by a write-off.
  claim if succeeds {
    any journal.replay(_) returned found {
      identical(result.numbering, found.0.numbering)
        and any Spool.list_orders(_, order) returned orders {
          order is :written_off and every number: Int {
            result.waiting.has(number) == (found.0.waiting.has(number) and not orders.has(number))
          }
        }
    }
  }

  // No entry that it has read is cut off.
  claim before io.Appender.cut_to(_, size) {
    any journal.replay(_) returned found { size == found.1 }
  }

  traces = Traces.find(spool, files)

  // Whoever recorded a write-off may not have synced it yet.
  if not traces.written_off.is_empty() { spool.top.sync() }

  journal.recover(spool, file => read_ledger(file, traces, has_lock: true))
}

// Also returns where the journal's last entry ends.
fn read_ledger(file: io.File, traces: Traces, has_lock: Bool) -> (Ledger, Size) {
  (journaled, end) = journal.replay(file)
  traces.check(journaled)
  if has_lock {
    journal.check_torn_end(journaled, file.size() - end, traces.show_open_parcel(journaled))
  }

  (write_offs.applied_to(journaled, traces.written_off), end)
}
