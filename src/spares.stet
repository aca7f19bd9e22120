// A disk may have room for more bytes, but not for one more file. So from the start, each parcel
// has a file that it can spare. If a new file doesn't fit, that one is renamed instead.
import io
import tasks
import ./layout { Part }
import ./room
import ./spool { Spool }

// What a parcel's spare file can be, from the least useful on. It starts as an empty file, and any
// of the others takes over from that. A request is no `Part`, since it's at the top of the spool.
pub table Form | part: Part? {
  empty        | :spare
  failure_note | :failure
  request      | none
  aside        | :aside
}

fn Form.path(self, number: Int) -> Text {
  if @part is some(part) { layout.file(number, part) } else { layout.order(number, :retry) }
}

pub fn create(spool: Spool, number: Int) {
  claim before io.Folder.open_to_write(_, path, _, _, _) { path == layout.file(number, :spare) }

  _ = spool.top.open_to_write(layout.file(number, :spare), durable: false)
}

// Returns the parcel's files that are less useful than this form, from the least useful on.
pub fn parts_below(form: Form) -> List<Part> {
  // None has a parcel's bytes or sets it aside, and a failure note isn't below itself.
  claim every part in result {
    part is :spare or (part is :failure and form is :request | :aside)
  }

  Form.all[..Int(form)].filter_map(lesser => lesser.part)
}

// Removes the files that this one has taken over from, so that a parcel keeps just one to spare.
pub fn give_way_to(spool: Spool, number: Int, form: Form) {
  claim before Spool.remove(_, removed, part, _) {
    removed == number and (part is :spare or (part is :failure and form is :request | :aside))
  }

  for part in reverse parts_below(form) { spool.remove(number, part) }
}

// Removes a delivered parcel's spare file. It wasn't set aside, and the watcher takes any request.
pub fn remove(spool: Spool, number: Int) { give_way_to(spool, number, :request) }

// Whether the parcel is still on disk, and has no file to spare, not counting `besides`.
pub fn is_lacking(spool: Spool, number: Int, besides: Form? = none) -> Bool {
  spool.top.exists(layout.file(number, :records))
    and not Form.all.any(form => besides != form and spool.top.exists(form.path(number)))
}

// Gives one to each parcel that has none, as after an earlier version's run. It waits for room, so
// that new input can't take that, unless it's canceled.
pub fn provide(spool: Spool) {
  // This listing settles most parcels at once. It has no requests, which `is_lacking` looks for.
  files = spool.list()
  spare_files = files.filter(((_, part)) => Form.all.any(form => form.part == part))
  provided = Set.of(spare_files.map(((number, _)) => number))
  for (number, part) in files {
    if part is not :records or provided.has(number) { continue }
    room.wait_for(() => {
      if is_lacking(spool, number) { room.restore_reserve(spool) }

      // It may have been delivered meanwhile.
      if is_lacking(spool, number) { create(spool, number) }
    }) catch io.Error { reason: :full | :canceled, .. } {
      return
    }

    if not tasks.yield_now() { return }
  }
}

spec fn is_spare(number: Int, name: Str) -> Bool {
  name == layout.order(number, :retry) or any part: Part {
    part is :spare | :failure | :aside and name == layout.file(number, part)
  }
}

// Durably saves `text` as `to`, with the parcel's spare file if no other fits. The caller has the
// parcel's turn.
pub fn save(spool: Spool, number: Int, to: Str, text: [u8]) {
  claim before io.Folder.save(_, path, saved, _, durable) {
    path == to and saved == text and durable
  }

  claim before io.Folder.rename(_, _, path, durable, _) { path == to and durable }
  claim if succeeds { io.Folder.save returned _ or io.Folder.rename returned _ }

  // It never writes to or renames a parcel's bytes, nor any other parcel's file.
  claim before io.Folder.open_to_write(_, path, _, _, _) { is_spare(number, path) }
  claim before io.Folder.rename(_, path, _, _, _) { is_spare(number, path) }

  spool.top.save(to, text) catch e {
    if e.reason is not :full { fail e }
    for form in Form.all {
      // `retry` needs no turn, so it can take the file away at any step.
      return reuse(spool, number, form, to, text) catch io.Error { reason: :missing, .. } {
        continue
      }
    }

    fail e
  }
}

// A write-off may have to reuse an `aside` file. That has to keep its cause until it's renamed, in
// case the write-off is cut short, so the reason goes after the cause and this byte, which is in
// neither. Both an `aside` file and a `written_off` one can therefore hold both texts.
const separator: u8 = 0

pub fn cause_in(aside_file: [u8]) -> [u8] { aside_file.cut(separator).0 }

pub fn reason_in(write_off_file: [u8]) -> [u8] {
  write_off_file.cut(separator).1 else write_off_file
}

fn reuse(spool: Spool, number: Int, form: Form, to: Str, text: [u8]) {
  file = spool.top.open_to_write(form.path(number), create: false)
  if form is :aside {
    file.resize(cause_in(file.read_all()).size)
    file.add(concat([[separator], text]))
  } else {
    file.resize(0)
    file.add(text)
  }

  file.close()
  spool.top.rename(form.path(number), to)
}
