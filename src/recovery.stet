// Brings the spool's files into line with its journal, however the last run ended.
import ./journal
import ./layout { Part }
import ./ledger { Ledger }
import ./spool { Spool }
import ./traces { Traces }
import ./write_offs

// The parcel that was open is left for `open_parcel.salvage`.
pub fn open_ledger(spool: Spool) -> Ledger {
  // Nothing of the open parcel is removed, nor a closed one's bytes unless they were delivered or
  // written off.
  claim before Spool.remove(_, number, part, _) {
    any read_journal(_, _) returned ledger {
      number <= ledger.numbering.parcels
        and not (part is :records | :header | :aside and ledger.waiting.has(number))
    }
  }

  claim if succeeds {
    any read_journal(_, _) returned ledger { identical(ledger, result) }
  }

  files = spool.list()
  ledger = read_journal(spool, files)
  for (number, part) in files {
    if is_leftover(ledger, number, part) { spool.remove(number, part) }
  }

  spool.remove_unfinished()
  ledger
}

fn read_journal(spool: Spool, files: [(Int, Part)]) -> Ledger {
  // A parcel stops waiting only by the journal's word, or by a write-off.
  claim if succeeds {
    any journal.recover(_, _) returned found {
      identical(result.numbering, found.numbering)
        and any Spool.list_orders(_, order) returned orders {
          order is :written_off and every number: Int {
            result.waiting.has(number) == (found.waiting.has(number) and not orders.has(number))
          }
        }
    }
  }

  traces = Traces.find(spool, files)

  // Whoever recorded a write-off may not have synced it yet, and this run will remove that parcel's
  // files.
  if not traces.written_off.is_empty() { spool.top.sync() }

  journaled = journal.recover(spool, (found, junk) => {
    traces.check(found)
    has_open_parcel = files.has((found.numbering.parcels + 1, :records))
    journal.check_torn_end(found, junk, has_open_parcel)
  })

  write_offs.applied_to(journaled, traces.written_off)
}

fn is_leftover(ledger: Ledger, number: Int, part: Part) -> Bool {
  // A parcel keeps its bytes, and stays set aside, unless it has been delivered or written off.
  claim if result and part is :records | :header | :aside {
    number <= ledger.numbering.parcels and not ledger.waiting.has(number)
  }

  number <= ledger.numbering.parcels and (part is :marks | :kept or not ledger.waiting.has(number))
}
