fn assign(edit numbering: Numbering, records: Positive) -> Parcel {
  numbering.assign(Contents { records, bytes: records, crc32: 0 }, Moment.epoch(), :size)
}

test "delivery is complete up to the first parcel that's still waiting" {
  var numbering = Numbering.new(), ledger = Ledger.new()
  for records in [3, 1, 5] {
    expect ledger.apply(:closed(assign(edit numbering, records)))
  }

  expect ledger.complete_through() == 0
  expect ledger.apply(:delivered(3)) and ledger.complete_through() == 0
  expect ledger.apply(:delivered(1)) and ledger.complete_through() == 3
  expect ledger.apply(:delivered(2)) and ledger.complete_through() == 9
}

test "a gap, an overlap, a repeat and an unknown parcel are refused" {
  var numbering = Numbering.new(), ledger = Ledger.new()
  first = assign(edit numbering, 3)
  second = assign(edit numbering, 3)
  expect not ledger.apply(:closed(second))
  expect ledger.apply(:closed(first)) and not ledger.apply(:closed(first))
  expect not ledger.apply(:closed(Parcel { ..second, first_record: each(3, 5) }))
  expect not ledger.apply(:delivered(2))
  expect ledger.apply(:delivered(1)) and not ledger.apply(:delivered(1))
}
