// Measures a parcel's bytes, a piece at a time.
import crc
import ./ledger { Contents }

pub type Tally {
  pub readonly bytes: Size = 0,
  pub readonly crc32: u32 = 0,
  newlines: Size = 0,
  has_unfinished_record: Bool = false,
}

pub fn Tally.new() -> Tally { Tally {} }

pub fn Tally.add(edit self, piece: [u8]) {
  last = piece.last() else return
  @bytes += piece.size
  @crc32 = crc.crc32(@crc32, piece)
  @newlines += piece.count(byte => byte == '\n')
  @has_unfinished_record = last != '\n'
}

// Returns none if there are no bytes, since a parcel is never empty.
pub fn Tally.contents(self) -> Contents? {
  if @bytes == 0 { return none }
  records = if @has_unfinished_record { @newlines + 1 } else { @newlines }
  Contents { records, bytes: @bytes, crc32: @crc32 }
}

test "a last record with no newline counts, wherever the pieces end" {
  text = "12\n\n3456".bytes
  at = each(0..=text.size)
  var tally = Tally.new()
  tally.add(text[..at])
  tally.add(text[at..])
  expect tally.contents() == Contents { records: 3, bytes: 8, crc32: crc.crc32(0, text) }
}
