// The parcel that's being filled. It's on disk from its first record on.
import io
import ./cutting { Instant }
import ./ledger { Contents }
import ./spool { Spool }
import ./tally { Tally }

pub type OpenParcel { pub readonly opened: Instant, records: io.File, tally: Tally = Tally.new() }

pub fn OpenParcel.create(spool: Spool, number: Int, now: Instant) -> OpenParcel {
  OpenParcel { opened: now, records: io.open_to_write(spool.file(number, :records)) }
}

pub fn OpenParcel.size(self) -> Size { @tally.bytes }

pub fn OpenParcel.add(edit self, records: [u8]) {
  @records.write_at(@tally.bytes, records)
  @tally.add(records)
}

// Makes the parcel's bytes durable, and says what they are.
pub fn OpenParcel.seal(take self) -> Contents {
  claim if succeeds { io.File.sync returned _ }

  @records.sync()
  @tally.contents() else panic("a parcel is opened for its first record")
}
