// A parcel's header is a line that goes before its records, and is empty if it has none.
//
// It has a file of its own, so the run that closes a parcel can give it a header without moving its
// records. From then on, the journal's size and checksum vouch for both files together.
import io
import ./layout
import ./spool { Spool }

// Durably gives a parcel this header, in place of any that it had. It mustn't be closed yet.
pub fn save(spool: Spool, number: Int, header: [u8]) {
  claim before Spool.remove(_, removed, part, _) { removed == number and part is :header }
  claim before io.Folder.save(_, path, saved, _, durable) {
    path == layout.file(number, :header) and saved == header and durable
  }

  claim if succeeds {
    if header.is_empty() {
      Spool.remove(durable: true) returned _
    } else {
      io.Folder.save returned _
    }
  }

  // Removing it first means that a full disk needs no room for two.
  spool.remove(number, :header, durable: header.is_empty())
  if not header.is_empty() { spool.top.save(layout.file(number, :header), header) }
}

// A parcel that has lost this file gets no header here, and so fails its check.
pub fn load(spool: Spool, number: Int) -> List<u8> { spool.read_if_there(number, :header) else [] }
