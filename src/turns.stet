// Keeps a parcel's tries and its write-off apart, across processes. Each parcel has two bytes of
// one empty file to lock, so nobody waits for another parcel, and its own files may be lost.
//
// The first byte is the parcel's turn, which lasts until what happened has been recorded. The
// second is held by a try's processes, even if they outlive a run that's killed.
import io
import net
import ./room
import ./spool { Spool }

// Ends when it's dropped.
pub type Turn { file: io.File }

// Returns none if someone else has the turn.
pub fn Turn.of(spool: Spool, number: Int) -> Turn? {
  Turn { file: try lock_byte(spool, 2 * number) }
}

// Returns what the command has to be given, or none if an earlier try isn't over.
pub fn begin_try(spool: Spool, number: Int) -> net.Conn? {
  file = try lock_byte(spool, 2 * number + 1)
  match take Exec.from_file(file.handle, 0) {
    :ok(held) => held
    :failed(reason) => fail file.error(reason)
  }
}

fn lock_byte(spool: Spool, at: Int) -> io.File? {
  file = open(spool)
  match Disk.lock(file.handle, at, 1, :exclusive) {
    :done => file
    :failed(:busy) => none
    :failed(reason) => fail file.error(reason)
  }
}

// A new file gets the journal's owner, so that one made under sudo doesn't keep a run out.
fn open(spool: Spool) -> io.File {
  claim before io.create_new(path, _) { identical(path, spool.turns()) }
  claim before io.open_to_write(path, _, _) { identical(path, spool.turns()) }

  if not io.exists(spool.turns()) {
    room.use_reserve_for(spool, () => {
      _ = io.create_new(spool.turns(), replacing: spool.journal()) catch e {
        if e.reason is :exists { return }
        fail e
      }
    })
  }

  io.open_to_write(spool.turns(), create: false)
}
