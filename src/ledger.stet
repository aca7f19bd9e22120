// Numbers the parcels and their records, and tracks which parcels are still to be delivered.
import json { Json }

pub type Positive = Int where it >= 1

// Why a parcel was closed.
pub type Reason = size | age | hour | end_of_input | stop | recovery

pub data Contents { records: Positive, bytes: Positive, crc32: u32 }

// A closed parcel. Parcels and records are both numbered from 1.
pub data Parcel {
  number: Positive,
  first_record: Positive,
  last_record: Positive,
  bytes: Positive,
  crc32: u32,
  closed_at: Moment,
  closed_by: Reason,
} where first_record <= last_record

pub Parcel is Json

// How many parcels have been closed, and how many records they hold.
pub type Numbering {
  pub readonly parcels: Int = 0,
  pub readonly records: Int = 0,
  pub readonly history: ProofOnly<List<Parcel>> = proof_only([]),
}
  claim @parcels == @history.size and @records >= 0
  claim every at, parcel in @history { parcel.number == at + 1 and parcel.last_record <= @records }

  // No gap: the ranges run from record 1 to the last one, and each starts after the one before.
  claim if @parcels == 0 {
    @records == 0
  } else {
    @history[0].first_record == 1 and @history[@parcels - 1].last_record == @records
  }
  claim every at in 1..@history.size {
    @history[at].first_record == @history[at - 1].last_record + 1
  }

  // No overlap: no record is in two parcels.
  claim every later in 0..@history.size {
    every earlier in 0..later { @history[earlier].last_record < @history[later].first_record }
  }

pub fn Numbering.new() -> Numbering { Numbering {} }

// Gives the next number and the next range of records to a parcel that's being closed.
pub fn Numbering.assign(edit self, contents: Contents, now: Moment, reason: Reason) -> Parcel {
  claim @history == old @history + [result]
  claim result.last_record - result.first_record + 1 == contents.records
  claim result.bytes == contents.bytes and result.crc32 == contents.crc32

  parcel = Parcel {
    number: @parcels + 1,
    first_record: @records + 1,
    last_record: @records + contents.records,
    bytes: contents.bytes,
    crc32: contents.crc32,
    closed_at: now,
    closed_by: reason,
  }

  if not @add(parcel) { panic("the parcel was made to come next") }
  parcel
}

// Returns false, and changes nothing, unless the parcel is the one that comes next.
fn Numbering.add(edit self, parcel: Parcel) -> Bool {
  claim result == (parcel.number == old @parcels + 1 and parcel.first_record == old @records + 1)
  claim @history == if result { old @history + [parcel] } else { old @history }

  if parcel.number - 1 != @parcels or parcel.first_record - 1 != @records { return false }
  @parcels = parcel.number
  @records = parcel.last_record
  @history = proof_only(@history + [parcel])
  true
}

// Something that has happened to a parcel.
pub type Entry = closed(Parcel) | delivered(Positive)

pub Entry is Json { is_saved = true }

// What a series of entries and write-offs adds up to. `waiting` includes those set aside. Delivered
// parcels are forgotten, since there's no end to them.
pub type Ledger {
  pub readonly numbering: Numbering = Numbering {},
  pub readonly waiting: Map<Int, Parcel> = Map(),
  pub readonly written_off: Map<Int, Parcel> = Map(),
}
  claim every number, parcel in @waiting {
    1 <= number <= @numbering.parcels and parcel == @numbering.history[number - 1]
  }

  claim every number, parcel in @written_off {
    1 <= number <= @numbering.parcels
      and parcel == @numbering.history[number - 1]
      and not @waiting.has(number)
  }

pub fn Ledger.new() -> Ledger { Ledger {} }

// Returns false for an entry that can't follow the earlier ones.
pub fn Ledger.apply(edit self, entry: Entry) -> Bool {
  claim result == match entry {
    :closed(parcel) => parcel.number == old @numbering.parcels + 1
      and parcel.first_record == old @numbering.records + 1
    :delivered(number) => (old @waiting).has(number)
  }

  // No parcel is ever taken back or renumbered.
  claim @numbering.history
    == if result and entry is :closed(parcel) {
      old @numbering.history + [parcel]
    } else {
      old @numbering.history
    }

  // No entry writes a parcel off, or takes that back.
  claim identical(@written_off, old @written_off)

  // A parcel waits from when it's closed until its own delivery, and no other entry ends that.
  claim every number: Int {
    @waiting.has(number) == match entry {
      :closed(parcel) => (old @waiting).has(number) or (result and number == parcel.number)
      :delivered(done) => (old @waiting).has(number) and number != done
    }
  }

  match entry {
    :closed(parcel) => {
      if not @numbering.add(parcel) { return false }
      @waiting[parcel.number] = parcel
      true
    }
    :delivered(number) => @waiting.swap_remove(number) is not none
  }
}

// Does nothing unless the parcel is waiting.
pub fn Ledger.write_off(edit self, number: Int) {
  claim identical(@numbering, old @numbering)
  claim every other: Int {
    @waiting.has(other) == ((old @waiting).has(other) and other != number)
      and @written_off.has(other)
        == ((old @written_off).has(other) or (other == number and (old @waiting).has(number)))
  }

  if @waiting.swap_remove(number) is some(parcel) { @written_off[number] = parcel }
}

// Returns the last record before the first gap in delivery, or 0 if record 1 isn't delivered.
pub fn Ledger.complete_through(self) -> Int {
  // It passes no record that's waiting or written off, and none that isn't in a parcel yet.
  claim every _, parcel in @waiting { result < parcel.first_record }
  claim every _, parcel in @written_off { result < parcel.first_record }
  claim 0 <= result <= @numbering.records

  // And it goes as far as it can.
  claim result == @numbering.records
    or (any _, parcel in @waiting { parcel.first_record == result + 1 })
    or any _, parcel in @written_off { parcel.first_record == result + 1 }

  var through = @settled_through()
  for _, parcel in @written_off { through = min(through, parcel.first_record - 1) }
  through
}

// Returns the last record up to which all are delivered or written off, or 0.
pub fn Ledger.settled_through(self) -> Int {
  // It passes no record that's still waiting, and none that isn't in a parcel yet.
  claim every _, parcel in @waiting { result < parcel.first_record }
  claim 0 <= result <= @numbering.records

  // And it goes as far as it can.
  claim result == @numbering.records
    or any _, parcel in @waiting { parcel.first_record == result + 1 }

  var through = @numbering.records
  for _, parcel in @waiting { through = min(through, parcel.first_record - 1) }
  through
}
