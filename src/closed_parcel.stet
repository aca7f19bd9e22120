// Reads a closed parcel's bytes, and checks them against its size and checksum in the journal.
import crc
import io
import tasks
import ./headers
import ./layout
import ./ledger { Parcel, Positive }
import ./spool { Spool }

// A parcel's bytes are its header, and then those of its file of records.
pub data Stored { header: List<u8>, records: io.File }

// What's stored isn't what the parcel was closed with.
pub data Changed {}

pub Changed is Shown {
  fn text(self) -> LogLine { "its file no longer has the bytes that it was closed with" }
}

// The task was canceled before the check was over.
pub data Unfinished {}

const piece_bytes = 64 << 10

pub fn open(spool: Spool, number: Int) -> Stored {
  header = headers.load(spool, number)
  Stored { header, records: spool.top.open(layout.file(number, :records)) }
}

pub spec fn matches(parcel: Parcel, bytes: [u8]) -> Bool {
  bytes.size == parcel.bytes and crc.crc32_of(0, bytes) == parcel.crc32
}

// Reads a parcel a piece at a time, with its header at the start of the first. `given` is all the
// pieces so far.
pub type Reader {
  pub readonly parcel: Parcel,
  header: List<u8>,
  max_piece: Positive,
  at: Size = 0,
  checksum: u32 = 0,
  pub readonly given: ProofOnly<List<u8>> = proof_only([]),
}
  claim @at == @given.size and @checksum == crc.crc32_of(0, @given)
  claim @at < @parcel.bytes or matches(@parcel, @given)
  claim @at == 0 or @at > @header.size

pub fn Reader.new(parcel: Parcel, header: [u8], max_piece: Positive = piece_bytes) -> Reader {
  Reader { parcel, header, max_piece }
}

// Returns none after the last piece, which is held back unless the checksum is right.
pub fn Reader.next(edit self, file: io.File) -> List<u8>? {
  claim @parcel == old @parcel and @header == old @header
  claim if succeeds {
    match result {
      some(piece) => @given == old @given + piece
        and any io.File.read_exact(from, at, _) returned got {
          from.name == file.name
            and got is some(records)
            and if old @at == 0 {
              at == 0 and piece == @header + records
            } else {
              at == old @at - @header.size and piece == records
            }
        }
      none => @given == old @given and matches(@parcel, @given)
    }
  }

  left = @parcel.bytes - @at
  if left == 0 { return none }
  start = max(@at, @header.size)
  if start >= @parcel.bytes { fail Changed {} }
  size = min(@max_piece, @parcel.bytes - start)
  records = file.read_exact(start - @header.size, size) else fail Changed {}
  piece = if @at < start { @header + records } else { records }
  checksum = crc.crc32(@checksum, piece)
  if piece.size == left and checksum != @parcel.crc32 { fail Changed {} }
  (@at, @checksum, @given) = (@at + piece.size, checksum, proof_only(@given + piece))
  piece
}

// Fails unless the header and the file together have the parcel's bytes.
pub fn verify(parcel: Parcel, header: [u8], file: io.File) {
  claim never uses files except [files.read]
  claim every contents: List<u8> {
    if succeeds and io.holds(file.name, contents) {
      header.size < parcel.bytes <= header.size + contents.size
        and matches(parcel, header + contents[..parcel.bytes - header.size])
    }
  }

  var reader = Reader.new(parcel, header)
  while reader.next(file) is not none {
    invariant every contents: List<u8> {
      if io.holds(file.name, contents) { reader.given.is_prefix_of(header + contents) }
    }

    if not tasks.yield_now() { fail Unfinished {} }
  }
}

// Gives the parcel's bytes to `add`, or none of them if the file has anything else. A parcel that
// fits in one piece is all or nothing even if its file changes meanwhile.
pub fn copy_out<E>(parcel: Parcel, header: [u8], file: io.File, add: fn([u8]) fails E) {
  if header.size + file.size() != parcel.bytes { fail Changed {} }
  verify(parcel, header, file)
  var reader = Reader.new(parcel, header, max_piece: 64 << 20)
  while reader.next(file) is some(piece) { add(piece) }
}
