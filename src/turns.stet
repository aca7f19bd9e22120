// Keeps a parcel's tries and its write-off apart, across processes. Each parcel has two bytes of
// one empty file to lock, so nobody waits for another parcel, and its own files may be lost.
//
// The first byte is the parcel's turn, which lasts until what happened has been recorded. The
// second is held by a try's processes, even if they outlive a run that's killed.
import io
import tasks
import ./layout
import ./room
import ./spool { Spool }

const poll_interval = 10ms

// Ends when it's dropped.
pub type Turn { file: io.File }

// Returns none if someone else has the turn.
pub fn Turn.of(spool: Spool, number: Int) -> Turn? {
  Turn { file: try lock_byte(spool, 2 * number) }
}

// Waits for the turn, but returns none if a try is running.
pub fn Turn.between_tries(spool: Spool, number: Int) -> Turn? {
  claim if succeeds and result is not none {
    Turn.of(number: number) returned some(_) and last is_being_tried(number: number) returned false
  }

  loop {
    turn = Turn.of(spool, number)
    if is_being_tried(spool, number) { return none }
    if turn is not none { return turn }
    if tasks.sleep(poll_interval) is not :woke { fail spool.top.error(layout.turns, :canceled) }
  }
}

fn is_being_tried(spool: Spool, number: Int) -> Bool {
  file = spool.top.open(layout.turns)
  match Disk.is_locked(file.handle, 2 * number + 1, 1) {
    :locked => true
    :unlocked => false
    :failed(reason) => fail file.error(reason)
  }
}

// Returns the file that the command has to hold, or none if an earlier try isn't over.
pub fn begin_try(spool: Spool, number: Int) -> io.File? { lock_byte(spool, 2 * number + 1) }

fn lock_byte(spool: Spool, at: Int) -> io.File? {
  file = open(spool)
  match Disk.lock(file.handle, at, 1, :exclusive) {
    :done => file
    :failed(:busy) => none
    :failed(reason) => fail file.error(reason)
  }
}

// A new file gets the journal's owner, so that one made under sudo doesn't keep a run out.
fn open(spool: Spool) -> io.File {
  claim before io.Folder.create_new(_, path, _) { path == layout.turns }
  claim before io.Folder.open_to_write(_, path, _, _) { path == layout.turns }

  if not spool.top.exists(layout.turns) {
    room.use_reserve_for(spool, () => {
      _ = spool.top.create_new(layout.turns, replacing: layout.journal) catch e {
        if e.reason is :exists { return }
        fail e
      }
    })
  }

  spool.top.open_to_write(layout.turns, create: false)
}
