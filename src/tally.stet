// Measures a parcel's bytes, a piece at a time.
import crc
import ./cutting { ends_record }
import ./ledger { Contents }

pub spec fn records_in(bytes: [u8]) -> Int {
  range_list(1, bytes.size + 1).count(at => ends_record(bytes, at))
}

pub spec fn describes(contents: Contents, bytes: [u8]) -> Bool {
  contents.records == records_in(bytes)
    and contents.bytes == bytes.size
    and contents.crc32 == crc.crc32_of(0, bytes)
}

pub type Tally {
  pub readonly bytes: Size = 0,
  pub readonly crc32: u32 = 0,
  newlines: Size = 0,
  has_unfinished_record: Bool = false,
  pub readonly seen: ProofOnly<List<u8>> = proof_only([]),
}
  claim @bytes == @seen.size and @crc32 == crc.crc32_of(0, @seen)
  claim @newlines == @seen.count(byte => byte == '\n')
  claim @has_unfinished_record == (@bytes > 0 and @seen[@bytes - 1] != '\n')

pub fn Tally.new() -> Tally {
  claim result.seen.is_empty()

  Tally {}
}

pub fn Tally.add(edit self, piece: [u8]) {
  claim @seen == old @seen + piece

  last = piece.last() else return
  @seen = proof_only(@seen + piece)
  @bytes += piece.size
  @crc32 = crc.crc32(@crc32, piece)
  @newlines += piece.count(byte => byte == '\n')
  @has_unfinished_record = last != '\n'
}

// Returns none if there are no bytes, since a parcel is never empty.
pub fn Tally.contents(self) -> Contents? {
  claim match result {
    some(contents) => describes(contents, @seen)
    none => @seen.is_empty()
  }

  if @bytes == 0 { return none }
  proof newlines_end_records(@seen, @bytes - 1)
  records = if @has_unfinished_record { @newlines + 1 } else { @newlines }
  Contents { records, bytes: @bytes, crc32: @crc32 }
}

// Short of the last byte, a record ends at each newline and nowhere else.
proof fn newlines_end_records(bytes: [u8], size: Int) {
  require 0 <= size < bytes.size
  claim range_list(1, size + 1).count(at => ends_record(bytes, at))
    == bytes[..size].count(byte => byte == '\n')

  if size > 0 { newlines_end_records(bytes, size - 1) }
}

test "a last record with no newline counts, wherever the pieces end" {
  text = "12\n\n3456".bytes
  at = each(0..=text.size)
  var tally = Tally.new()
  tally.add(text[..at])
  tally.add(text[at..])
  expect tally.contents() == Contents { records: 3, bytes: 8, crc32: crc.crc32(0, text) }
}
