// Decides where the stream is cut: into records, and those into parcels. A record is a line, with
// its newline.
import ./ledger { Positive, Reason }

// Holds back the record that's still arriving, so that a parcel never ends partway through one.
pub type Splitter { pub readonly unfinished: List<u8> = [] }
  claim not @unfinished.has('\n')

pub fn Splitter.new() -> Splitter { Splitter {} }

// Carries on from the start of a record, which an earlier run has read.
pub fn Splitter.holding(take unfinished: List<u8>) -> Splitter {
  proved require not unfinished.has('\n')

  Splitter { unfinished }
}

// Returns the records that `chunk` completes.
pub fn Splitter.add(edit self, chunk: [u8]) -> List<u8> {
  claim result + @unfinished == old @unfinished + chunk
  claim result.is_empty() or result[result.size - 1] == '\n'

  last_newline = chunk.find_last('\n') else {
    @unfinished.extend(chunk)
    return []
  }

  var records = replace(edit @unfinished, copy chunk[last_newline + 1..])
  records.extend(chunk[..=last_newline])
  records
}

// Returns the last record of an input that didn't end with a newline, or else nothing.
pub fn Splitter.finish(edit self) -> List<u8> {
  claim result == old @unfinished and @unfinished.is_empty()

  replace(edit @unfinished, [])
}

pub spec fn ends_record(records: [u8], at: Int) -> Bool {
  1 <= at <= records.size and (at == records.size or records[at - 1] == '\n')
}

// Returns how many bytes of `records` go into a parcel that already has `used`.
pub fn bytes_that_fit(records: [u8], used: Size, max_bytes: Positive) -> Size {
  require not records.is_empty() and used < max_bytes

  // No record is cut in two, and none is too large to go anywhere.
  claim ends_record(records, result) or (result == 0 and used > 0)

  // A parcel is over the size only if it's a single record.
  claim used + result <= max_bytes
    or (used == 0 and every at in 1..result { not ends_record(records, at) })

  // No record that would have fit is left out.
  claim every at in result + 1..=records.size {
    if ends_record(records, at) { used + at > max_bytes }
  }

  room = max_bytes - used
  if records.size <= room { return records.size }
  if records[..room].find_last('\n') is some(newline) { return newline + 1 }
  if used > 0 { return 0 }
  if records.find('\n') is some(newline) { newline + 1 } else { records.size }
}

// A reading of both clocks. Ages go by the steady one, so that setting the date doesn't alter them.
pub data Instant { date: Moment, steady: MonotonicTime }

spec fn hour_of(date: Moment) -> Int { date.micros().floor_div(3_600_000_000) }

// Says whether it's time to close a parcel that got its first record at `opened`.
pub fn expiry(opened: Instant, now: Instant, max_age: Duration) -> Reason? {
  claim (result is not none)
    == (hour_of(now.date) != hour_of(opened.date) or now.steady - opened.steady >= max_age)

  // The hour also ends if the clock is set back to an earlier one.
  if now.date.round_down(1h) != opened.date.round_down(1h) { return :hour }
  if now.steady - opened.steady >= max_age { :age } else { none }
}

// Returns how long it will be until that parcel expires, if nobody sets the clock.
pub fn time_left(opened: Instant, now: Instant, max_age: Duration) -> Duration {
  min(opened.date.round_down(1h) + 1h - now.date, max_age - (now.steady - opened.steady))
}
