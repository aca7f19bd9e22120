// The parcel that's being filled. It's on disk from its first record on.
//
// A crash can leave half a write at the end of a file, and a power cut can leave zeros or old
// bytes. So each write of records is followed by a mark, in a second file, of what the parcel then
// holds.
import io
import ./cutting { Instant }
import ./ledger { Contents }
import ./spool { Spool }
import ./tally { Tally }

pub type OpenParcel {
  number: Int,
  pub readonly opened: Instant,
  pub readonly unsynced_since: MonotonicTime? = none,
  records: io.File,
  marks: io.File,
  marks_size: Size = 0,
  tally: Tally = Tally.new(),
}

// A mark is the parcel's number, its size and its checksum.
const mark_bytes = 20

fn mark_of(number: Int, tally: Tally) -> List<u8> {
  var mark = List<u8>()
  mark.put_be64(u64(number))
  mark.put_be64(u64(tally.bytes))
  mark.put_be32(tally.crc32)
  mark
}

pub fn OpenParcel.create(spool: Spool, number: Int, now: Instant) -> OpenParcel {
  // Opening the second file syncs the folder, and so both names.
  marks = io.open_to_write(spool.file(number, :marks), durable: false)
  records = io.open_to_write(spool.file(number, :records))
  OpenParcel { number, opened: now, records, marks }
}

pub fn OpenParcel.size(self) -> Size { @tally.bytes }

// The records are accepted once this returns: they survive a kill, and after `sync` a power cut.
// If it fails, none of them are accepted, and the parcel can still be added to or sealed.
pub fn OpenParcel.add(edit self, records: [u8]) {
  var grown = @tally
  grown.add(records)
  @records.write_at(@tally.bytes, records)
  @marks.write_at(@marks_size, mark_of(@number, grown))
  @tally = grown
  @marks_size += mark_bytes
  @unsynced_since = @unsynced_since else Clock.monotonic()
}

pub fn OpenParcel.sync(edit self) {
  @records.sync()
  @marks.sync()
  @unsynced_since = none
}

// Makes the parcel's bytes durable, and says what they are.
pub fn OpenParcel.seal(take self) -> Contents {
  claim if succeeds { io.File.sync returned _ }

  @records.resize(@tally.bytes)  // A write that found the disk full may have left a part.
  @records.sync()
  @tally.contents() else panic("a parcel is opened for its first record")
}

// Like `seal`, for the parcel that an earlier run left open. It keeps the records that its marks
// vouch for. If there are none, it removes the files and returns none.
pub fn salvage(spool: Spool, number: Int) -> Contents? {
  path = spool.file(number, :records)
  marks_path = spool.file(number, :marks)
  if io.exists(path) and io.exists(marks_path) {
    records = io.open(path)
    if measure_marked(number, records, io.open(marks_path)).contents() is some(contents) {
      // If the run ended with a failed sync, only a new copy of these bytes is sure to be on disk.
      io.save_with(path, add => records.read_with(max_bytes: contents.bytes, piece => add(piece)))
      return contents
    }
  }

  io.remove(path)
  io.remove(marks_path)
  none
}

// Measures the records up to the first mark that doesn't match them.
fn measure_marked(number: Int, records: io.File, marks: io.File) -> Tally {
  var tally = Tally.new(), at = 0
  while marks.read_exact(at, mark_bytes) is some(mark) {
    size = mark.be64(8) else panic("a mark has a size")
    if not (tally.bytes < size <= records.size()) { break }
    var grown = tally
    records.read_with(
      at: tally.bytes,
      max_bytes: Int(size) - tally.bytes,
      piece => grown.add(piece),
    )
    if mark != mark_of(number, grown) { break }
    tally = grown
    at += mark_bytes
  }

  tally
}
