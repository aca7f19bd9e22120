// Measures a parcel's bytes, a piece at a time.
import crc
import ./cutting { ends_record }
import ./ledger { Contents }

pub spec fn records_in(bytes: [u8]) -> Int {
  range_list(1, bytes.size + 1).count(at => ends_record(bytes, at))
}

pub spec fn describes(contents: Contents, header: [u8], bytes: [u8]) -> Bool {
  contents.records == records_in(bytes)
    and contents.bytes == header.size + bytes.size
    and contents.crc32 == crc.crc32_of(0, header + bytes)
}

// `bytes`, `crc32` and `seen` are those of the records alone.
pub type Tally {
  pub readonly bytes: Size = 0,
  pub readonly crc32: u32 = 0,
  newlines: Size = 0,
  has_unfinished_record: Bool = false,
  header_bytes: Size,
  crc32_with_header: u32,
  pub readonly header: ProofOnly<List<u8>>,
  pub readonly seen: ProofOnly<List<u8>> = proof_only([]),
}
  claim @header_bytes == @header.size and @crc32_with_header == crc.crc32_of(0, @header + @seen)
  claim @bytes == @seen.size and @crc32 == crc.crc32_of(0, @seen)
  claim @newlines == @seen.count(byte => byte == '\n')
  claim @has_unfinished_record == (@bytes > 0 and @seen[@bytes - 1] != '\n')

pub fn Tally.new(header: [u8]) -> Tally {
  claim result.seen.is_empty() and result.header == header

  Tally {
    header_bytes: header.size,
    crc32_with_header: crc.crc32(0, header),
    header: proof_only(header),
  }
}

pub fn Tally.add(edit self, piece: [u8]) {
  claim @seen == old @seen + piece and @header == old @header

  last = piece.last() else return
  @seen = proof_only(@seen + piece)
  @bytes += piece.size
  @crc32 = crc.crc32(@crc32, piece)
  @crc32_with_header = if @header_bytes == 0 {
    @crc32
  } else {
    crc.crc32(@crc32_with_header, piece)
  }

  @newlines += piece.count(byte => byte == '\n')
  @has_unfinished_record = last != '\n'
}

// Returns none if there are no records, since a parcel is never empty or only a header.
pub fn Tally.contents(self) -> Contents? {
  claim match result {
    some(contents) => describes(contents, @header, @seen)
    none => @seen.is_empty()
  }

  if @bytes == 0 { return none }
  proof newlines_end_records(@seen, @bytes - 1)
  records = if @has_unfinished_record { @newlines + 1 } else { @newlines }
  Contents { records, bytes: @header_bytes + @bytes, crc32: @crc32_with_header }
}

// Short of the last byte, a record ends at each newline and nowhere else.
proof fn newlines_end_records(bytes: [u8], size: Int) {
  require 0 <= size < bytes.size
  claim range_list(1, size + 1).count(at => ends_record(bytes, at))
    == bytes[..size].count(byte => byte == '\n')

  if size > 0 { newlines_end_records(bytes, size - 1) }
}

test "a last record with no newline counts, wherever the pieces end" {
  text = "12\n\n3456".bytes
  at = each(0..=text.size)
  var tally = Tally.new([])
  tally.add(text[..at])
  tally.add(text[at..])
  expect tally.contents() == Contents { records: 3, bytes: 8, crc32: crc.crc32(0, text) }
}

test "a header counts in the size and the checksum, but is no record" {
  var tally = Tally.new("id,name\n")
  expect tally.contents() is none
  tally.add("1,a\n")
  tally.add("2,b\n")
  expect tally.contents() == Contents { records: 2, bytes: 16, crc32: 0x4d19_c2a5 }
}
