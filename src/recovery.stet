// Brings the spool's files into line with its journal, however the last run ended.
import ./layout { Part }
import ./ledger { Ledger }
import ./reading
import ./spool { Spool }

// The parcel that was open is left for `open_parcel.salvage`.
pub fn open_ledger(spool: Spool) -> Ledger {
  // Nothing of the open parcel is removed, nor a closed one's bytes unless they were delivered or
  // written off.
  claim before Spool.remove(_, number, part, _) {
    any reading.for_run(_, _) returned ledger {
      number <= ledger.numbering.parcels
        and not (part is :records | :header | :aside and ledger.waiting.has(number))
    }
  }

  claim if succeeds {
    any reading.for_run(_, _) returned ledger { identical(ledger, result) }
  }

  files = spool.list()
  ledger = reading.for_run(spool, files)
  for (number, part) in files {
    if is_leftover(ledger, number, part) { spool.remove(number, part) }
  }

  spool.remove_unfinished()
  ledger
}

fn is_leftover(ledger: Ledger, number: Int, part: Part) -> Bool {
  // A parcel keeps its bytes, and stays set aside, unless it has been delivered or written off.
  claim if result and part is :records | :header | :aside {
    number <= ledger.numbering.parcels and not ledger.waiting.has(number)
  }

  number <= ledger.numbering.parcels and (part is :marks | :kept or not ledger.waiting.has(number))
}
