// A parcel is written off once it has a `written_off` order, which holds the reason and stays for
// ever. It isn't in the journal, which only a run writes.
//
// An order that was made of the parcel's `aside` file has the cause first (see `spares.separator`),
// so read it with `reason_for`.
import ./layout
import ./ledger { Ledger }
import ./room
import ./spares
import ./spool { Spool }

pub fn has(spool: Spool, number: Int) -> Bool {
  spool.top.exists(layout.order(number, :written_off))
}

pub fn reason_for(spool: Spool, number: Int) -> List<u8> {
  copy spares.reason_in(spool.top.read(layout.order(number, :written_off)))
}

pub fn record(spool: Spool, number: Int, reason: [u8]) {
  claim before spares.save(_, owner, path, saved) {
    owner == number and path == layout.order(number, :written_off) and saved == reason
  }

  claim if succeeds { spares.save returned _ }

  room.use_reserve_for(
    spool,
    () => spares.save(spool, number, layout.order(number, :written_off), reason),
  )
}

// Returns the journal's ledger, with these parcels written off.
pub fn applied_to(take journaled: Ledger, numbers: [Int]) -> Ledger {
  claim identical(result.numbering, journaled.numbering)
  claim every number: Int {
    result.waiting.has(number) == (journaled.waiting.has(number) and not numbers.has(number))
      and result.written_off.has(number)
        == (journaled.written_off.has(number)
          or (journaled.waiting.has(number) and numbers.has(number)))
  }

  var ledger = journaled
  for number in numbers { ledger.write_off(number) }
  ledger
}
