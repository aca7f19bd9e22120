import clock { FakeRandom }
import system { FakeDisk, FakeLog }
import tasks
import ./ledger { Contents, Numbering, Parcel, Reason }

with Fs, Disk, FileInfo, FileControl = FakeDisk.new(),
  Random = FakeRandom.new(),
  Log = FakeLog.new()

fn here() -> Spool { Spool.open(".") }

fn reopen() -> Ledger { recover(here(), replay) }

// Writes a journal in which parcels of two records each have been closed.
fn close_parcels(count: Int) {
  var numbering = Numbering.new()
  for _ in 0..count {
    contents = Contents { records: 2, bytes: 4, crc32: 7 }
    append(here(), :closed(numbering.assign(contents, Moment.epoch(), :size)))
  }
}

test "entries from several tasks at once are all read back" {
  close_parcels(4)
  tasks.each_index(3, at => append(here(), :delivered(at + 1)))
  expect reopen().waiting.keys() == [4]
}

test "a last entry that's torn anywhere is cut off, and the journal carries on" {
  close_parcels(2)
  whole = io.read("journal")
  line = encode(:delivered(2))
  io.save("journal", concat([whole, line[..each(1..line.size)]]))
  expect append(here(), :delivered(1)) fails io.Error { reason: :changed, .. }
  expect reopen().waiting.size == 2 and io.read("journal") == whole
  append(here(), :delivered(1))
  expect reopen().waiting.keys() == [2]
}

test "even the longest entry can be taken for a torn one" {
  most = Int.max_value()
  parcel = Parcel {
    number: most,
    first_record: most,
    last_record: most,
    bytes: most,
    crc32: 0xffff_ffff,
    closed_at: Moment.from_ms(250_000_000_000_000) + 1us,
    closed_by: each(Reason.all),
  }

  check_torn_end(Ledger.new(), encode(:closed(parcel)).size, has_open_parcel: true)
}

test "damage before the last entry is refused, and nothing is cut" (position: u8, byte: u8) {
  close_parcels(3)
  var bytes = io.read("journal")
  at = Int(position) % (bytes.find_or_end('\n') + 1)
  if bytes[at] == byte { return }
  bytes[at] = byte
  io.save("journal", bytes)
  expect reopen() fails Damaged { .. }
  expect io.read("journal") == bytes
}

test "an entry that doesn't follow from the others is refused" {
  close_parcels(1)
  append(here(), :delivered(2))
  expect reopen() fails Damaged { .. }
}
