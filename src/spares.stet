// A disk may have room for more bytes, but not for one more file. So from the start, each parcel
// has a file that it can spare. That's an empty one, until its failure note, its `aside` file or
// its request takes over. If a new file doesn't fit, the one that it has is renamed instead.
import io
import tasks
import ./layout { Part }
import ./room
import ./spool { Spool }

pub fn create(spool: Spool, number: Int) {
  claim before io.Folder.open_to_write(_, path, _, _, _) { path == layout.file(number, :spare) }

  _ = spool.top.open_to_write(layout.file(number, :spare), durable: false)
}

// The names that a parcel's spare file may have, from the least useful on.
fn names(number: Int) -> List<Text> {
  [
    layout.file(number, :spare),
    layout.file(number, :failure),
    layout.order(number, :retry),
    layout.file(number, :aside),
  ]
}

// Whether the parcel is still on disk, and has no file to spare, not counting `besides`.
pub fn is_lacking(spool: Spool, number: Int, besides: Str = "") -> Bool {
  spool.top.exists(layout.file(number, :records))
    and not names(number).any(name => name != besides and spool.top.exists(name))
}

// Gives one to each parcel that has none, as after an earlier version's run. It waits for room, so
// that new input can't take that, unless it's canceled.
pub fn provide(spool: Spool) {
  files = spool.list()
  provided = Set.of(files.filter(file => file.1 is :spare | :failure | :aside).map(file => file.0))
  for (number, part) in files {
    if part is not :records or provided.has(number) { continue }
    room.wait_for(() => {
      if is_lacking(spool, number) { room.restore_reserve(spool) }

      // It may have been delivered meanwhile.
      if is_lacking(spool, number) { create(spool, number) }
    }) catch io.Error { reason: :full | :canceled, .. } {
      return
    }

    if not tasks.yield_now() { return }
  }
}

spec fn is_spare(number: Int, name: Str) -> Bool {
  name == layout.order(number, :retry) or any part: Part {
    part is :spare | :failure | :aside and name == layout.file(number, part)
  }
}

// Durably saves `text` as `to`, with the parcel's spare file if no other fits. The caller has the
// parcel's turn.
pub fn save(spool: Spool, number: Int, to: Str, text: [u8]) {
  claim before io.Folder.save(_, path, saved, _, durable) {
    path == to and saved == text and durable
  }

  claim before io.Folder.rename(_, _, path, durable, _) { path == to and durable }
  claim if succeeds { io.Folder.save returned _ or io.Folder.rename returned _ }

  // It never writes to or renames a parcel's bytes, nor any other parcel's file.
  claim before io.Folder.open_to_write(_, path, _, _, _) { is_spare(number, path) }
  claim before io.Folder.rename(_, path, _, _, _) { is_spare(number, path) }

  spool.top.save(to, text) catch e {
    if e.reason is not :full { fail e }
    for name in names(number) {
      // `retry` needs no turn, so it can take the file away at any step.
      return reuse(spool, number, name, to, text) catch io.Error { reason: :missing, .. } {
        continue
      }
    }

    fail e
  }
}

// An `aside` file has to keep its cause until it's renamed, so there the text goes after a zero
// byte.
fn reuse(spool: Spool, number: Int, name: Str, to: Str, text: [u8]) {
  file = spool.top.open_to_write(name, create: false)
  is_aside = name == layout.file(number, :aside)
  kept = if is_aside { cause_in(file.read_all()).size } else { 0 }
  file.resize(kept)
  file.add(concat([if is_aside { "\0" } else { "" }, text]))
  file.close()
  spool.top.rename(name, to)
}

pub fn cause_in(aside_file: [u8]) -> [u8] { aside_file.cut(0).0 }

pub fn reason_in(write_off_file: [u8]) -> [u8] { write_off_file.cut(0).1 else write_off_file }
