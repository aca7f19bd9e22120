// A parcel's header is a line that goes before its records, and is empty if it has none.
//
// It has a file of its own, so the run that closes a parcel can give it a header without moving its
// records. From then on, the journal's size and checksum vouch for both files together.
import io
import ./spool { Spool }

// A parcel that has lost this file gets no header here, and so fails its check.
pub fn load(spool: Spool, number: Int) -> List<u8> {
  io.read(spool.file(number, :header)) catch io.Error { reason: :missing, .. } { [] }
}
