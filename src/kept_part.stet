// The part of a line that a stop has left unfinished. It's no record yet.
//
// It's filed under the number of the next parcel, which will begin with it whatever the next run
// reads. So the entry that closes that parcel also retires the part, and no crash can come between.
import bytes { Bytes }
import crc
import io
import ./journal { Damaged }
import ./layout
import ./source { Source }
import ./spool { Spool }

pub type LineStart = List<u8> where not it.is_empty() and not it.has('\n')

pub data KeptPart { bytes: LineStart, source: Source? }

pub KeptPart is Bytes { is_saved = true }

// Whether a run that reads `source` will get the rest of the line.
pub fn KeptPart.goes_on_in(self, source: Source?) -> Bool {
  source is not none and source == @source
}

// Replaces any part that's kept for this parcel, all at once and durably.
pub fn save(spool: Spool, number: Int, part: KeptPart) {
  claim before io.Folder.save(_, path, _, _, durable) {
    path == layout.file(number, :kept) and durable
  }

  claim if succeeds { io.Folder.save returned _ }

  encoded = bytes.encode(part)
  spool.top.save(layout.file(number, :kept), concat([crc.crc32(0, encoded).be_bytes(), encoded]))
}

// Returns the part that this parcel has to begin with, if there is one.
pub fn load(spool: Spool, number: Int) -> KeptPart? {
  saved = try spool.read_if_there(number, :kept)
  if saved.be32(0) is some(checksum)
      and checksum == crc.crc32(0, saved[4..])
      and bytes.try_decode<KeptPart>(saved[4..]) is some(part) {
    return part
  }

  fail Damaged { problem: "the part of a line that's kept for parcel {number} is garbled" }
}
