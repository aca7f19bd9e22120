// The parcel that's being filled. It's on disk from its first record on.
//
// A crash can leave half a write at the end of a file, and a power cut can leave zeros or old
// bytes. So each write of records is followed by a mark, in a second file, of what the parcel then
// holds. The marks leave out its header, which the next run may change.
import io
import ./cutting { Instant }
import ./layout
import ./spares
import ./spool { Spool }
import ./tally { Tally }

pub type OpenParcel {
  pub readonly number: Int,
  pub readonly opened: Instant,
  pub readonly unsynced_since: MonotonicTime? = none,
  records: io.File,
  marks: io.File,
  marks_size: Size = 0,
  pub readonly tally: Tally,
}

// A mark is the parcel's number, its size and its checksum.
const mark_bytes = 20

const piece_bytes = 64 << 10

fn mark_of(number: Int, tally: Tally) -> List<u8> {
  var mark = List<u8>()
  mark.put_be64(u64(number))
  mark.put_be64(u64(tally.bytes))
  mark.put_be32(tally.crc32)
  mark
}

pub fn OpenParcel.create(spool: Spool, number: Int, header: [u8], now: Instant) -> OpenParcel {
  claim if succeeds {
    result.number == number
      and result.tally.seen.is_empty()
      and result.tally.header == header
      and any io.Folder.open_to_write(_, path, _) returned file {
        path == layout.file(number, :records) and identical(file, result.records)
      }
  }

  claim if succeeds { io.Folder.sync(path: layout.parcels) returned _ }

  spares.create(spool, number)
  marks = spool.top.open_to_write(layout.file(number, :marks), durable: false)
  records = spool.top.open_to_write(layout.file(number, :records), durable: false)
  spool.top.sync(layout.parcels)
  OpenParcel { number, opened: now, records, marks, tally: Tally.new(header) }
}

pub fn OpenParcel.size(self) -> Size { @tally.bytes }

// The records are accepted once this returns: they survive a kill, and after `sync` a power cut.
// If it fails, none of them are accepted, and the parcel can still be added to or sealed.
pub fn OpenParcel.add(edit self, records: [u8]) {
  claim @tally.seen == if succeeds { old @tally.seen + records } else { old @tally.seen }
  claim @number == old @number and identical(@records, old @records)
  claim @tally.header == old @tally.header

  // What's counted is what was written, right after the bytes that had been accepted.
  claim if succeeds {
    any io.File.write_at(file, at, bytes) returned _ {
      identical(file, @records) and at == old @tally.bytes and bytes == records
    }
  }

  // Those bytes are never written over or cut off.
  claim never uses files except [io.File.write_at, io.File.resize]
  claim before io.File.resize(file, size) {
    identical(file, old @records) and size == old @tally.bytes
  }

  claim before io.File.write_at(file, at, bytes) {
    identical(file, old @marks) or (at == old @tally.bytes and bytes == records)
  }

  var grown = @tally
  grown.add(records)
  {
    @records.write_at(@tally.bytes, records)
    @marks.write_at(@marks_size, mark_of(@number, grown))
  } catch e {
    // What was written would take the room that a smaller write needs.
    if e.reason is :full { @records.resize(@tally.bytes) }
    fail e
  }

  @tally = grown
  @marks_size += mark_bytes
  @unsynced_since = @unsynced_since else Clock.monotonic()
}

pub fn OpenParcel.sync(edit self) {
  @records.sync()
  @marks.sync()
  @unsynced_since = none
}

// Makes the parcel's bytes durable, and says what they are.
pub fn OpenParcel.seal(take self) -> Tally {
  claim if succeeds {
    result.seen == @tally.seen and result.header == @tally.header
  }

  // The file is cut to just those bytes, and then synced.
  claim if succeeds { io.File.sync returned _ }
  claim before io.File.sync(file) {
    identical(file, @records) and io.File.resize(self: file, size: @tally.bytes) returned _
  }

  @records.resize(@tally.bytes)  // A write that found the disk full may have left a part.
  @records.sync()
  @tally
}

// Like `seal`, for the parcel that an earlier run left open. It keeps the records that its marks
// vouch for, and reports any other bytes. If it keeps nothing, it removes the files and returns
// none.
pub fn salvage(spool: Spool, number: Int, header: [u8]) -> Tally? {
  claim if succeeds and result is some(tally) { tally.header == header }

  // It removes only this parcel's files, and only if its records or marks are missing, or no mark
  // vouches for a record.
  claim before Spool.remove(_, removed, part, _) {
    removed == number
      and part is :records | :marks | :spare
      and (io.Folder.exists returned false
        or any measure_marked(_, _, _, _) returned tally { tally.bytes == 0 })
  }

  claim before io.Folder.save_with(_, path, _, _) { path == layout.file(number, :records) }
  claim before io.Folder.open_to_write(_, path, _) { path == layout.file(number, :records) }

  // It cuts off nothing that a mark vouches for.
  claim before io.File.resize(_, size) {
    any measure_marked(_, _, _, _) returned tally { size == tally.bytes }
  }

  path = layout.file(number, :records)
  marks_path = layout.file(number, :marks)
  if spool.top.exists(path) and spool.top.exists(marks_path) {
    records = spool.top.open(path)
    tally = measure_marked(number, header, records, spool.top.open(marks_path))

    // This comes first, so that a crash can't leave them dropped and unreported.
    dropped = records.size() - tally.bytes
    if dropped > 0 {
      Log.line("parcels: dropped {dropped} bytes of parcel {number} that couldn't be verified")
    }

    if tally.bytes > 0 {
      keep_first_bytes(spool, path, records, tally.bytes)
      return tally
    }
  }

  spool.remove(number, :spare)
  spool.remove(number, :records, durable: true)
  spool.remove(number, :marks, durable: true)
  none
}

// Cuts the file to `size`, and makes it durable. If the last run ended with a failed sync, only a
// new copy is sure to be on disk. But waiting for room for one could take for ever, since it may be
// this parcel that has filled the disk.
fn keep_first_bytes(spool: Spool, path: Str, records: io.File, size: Size) {
  spool.top.save_with(
    path,
    add => records.read_with(max_bytes: size, piece => add(piece)),
  ) catch e {
    if e.reason is not :full { fail e }
    original = spool.top.open_to_write(path, create: false)
    original.resize(size)
    original.sync()
  }
}

// Measures the records up to the first mark that doesn't match them.
fn measure_marked(number: Int, header: [u8], records: io.File, marks: io.File) -> Tally {
  claim never uses files except [files.read]
  claim if succeeds { starts_file(result, records) and result.header == header }

  var tally = Tally.new(header), at = 0
  while marks.read_exact(at, mark_bytes) is some(mark) {
    size = mark.be64(8) else panic("a mark has a size")
    if not (tally.bytes < size <= records.size()) { break }
    var grown = tally
    while grown.bytes < size {
      invariant starts_file(tally, records) and starts_file(grown, records)

      piece = records.read_exact(grown.bytes, min(piece_bytes, Int(size) - grown.bytes))
      grown.add(piece else fail records.error(:changed))
    }

    if mark != mark_of(number, grown) { break }
    tally = grown
    at += mark_bytes
  }

  tally
}

// Whether the tally is of the file's first bytes, provided that nothing changes the file.
spec fn starts_file(tally: Tally, file: io.File) -> Bool {
  every contents: List<u8> {
    if io.holds(file.name, contents) { tally.seen.is_prefix_of(contents) }
  }
}
