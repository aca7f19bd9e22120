// The children here are scripts for a fake. test/delivery.sh uses real ones.
import crc
import exec { FakeExec, FakeStreams, Script, Scripts }
import system { FakeDisk }
import unix
import ./headers
import ./layout

with Exec, Scripts = FakeExec.new(),
  Net = FakeStreams.new(),
  Fs, Disk, FileInfo, FileControl = FakeDisk.new()

// This is more than a pipe holds.
fn large() -> Text { "record\n".repeat(30_000) }

// Tries a parcel that was closed with `contents`, and whose files now have `header` and `stored`.
fn try_stored(script: Script, contents: Str, stored: Str, header: Str = "") {
  Exec.register("upload", script)
  spool = Spool.open_or_create(".")
  spool.top.save(layout.file(7, :records), stored)
  headers.save(spool, 7, header)
  parcel = Parcel {
    number: 7,
    first_record: 11,
    last_record: 10 + contents.count("\n"),
    bytes: contents.size,
    crc32: crc.crc32(0, contents),
    closed_at: Moment.epoch(),
    closed_by: :size,
  }

  recipient = Recipient { command: exec.any_program("upload"), timeout: 1m }
  deliver(spool, recipient, parcel, held: io.open_to_write("turns"))
}

fn try_parcel(script: Script, contents: Str) { try_stored(script, contents, contents) }

test "a child that reads everything and exits with 0 has delivered" {
  try_parcel(Script { steps: [:read_to_end] }, large())
  expect Exec.stdin_of(0) == large()
  expect Exec.start_settings[0].env.map(variable => variable.value)[..4]
    == ["7", "11", "30010", "210000"]
}

test "a child that exits with 0 while some is unwritten hasn't delivered" {
  expect try_parcel(Script { steps: [:sleep(each(0s, 1s))] }, large()) fails Undelivered.unwritten
}

test "a child that reads everything and then fails hasn't delivered" {
  expect try_parcel(Script { steps: [:read_to_end], code: 3 }, "a\n") fails Undelivered.exited(3)
}

test "a child that hangs is stopped, and at once if it has only part of the parcel" {
  (contents, first_signal) = each(("a\n", unix.SignalKind.term), (large(), unix.SignalKind.kill))
  stuck = Script { steps: [:sleep(24h)], ignores_signals: true }
  expect try_parcel(stuck, contents) fails Undelivered.timed_out
  expect Exec.signals.first() == first_signal and Exec.signals.has(:kill)
}

test "a child that has timed out has 2 s between SIGTERM and SIGKILL" {
  started = Clock.monotonic()
  stuck = Script { steps: [:read_to_end, :sleep(24h)], ignores_signals: true }
  expect try_parcel(stuck, "a\n") fails Undelivered.timed_out
  expect 1m + 2s <= Clock.monotonic() - started < 1m + 2100ms
  expect Exec.signals.first() == :term and Exec.signals.has(:kill)
}

test "a command that can't start is a failure like any other" {
  expect try_parcel(Script { runnable: false }, "a\n") fails Undelivered.not_started(_)
}

test "no child is started for a file that has changed" {
  stored = each("a\n", "a\nc\n")
  expect try_stored(Script { steps: [:read_to_end] }, "a\nb\n", stored) fails Undelivered.damaged
  expect Exec.calls.is_empty()
}

test "a child gets the header and then the records, whichever is more than a pipe holds" {
  header = each("id\n", "h".repeat(200_000) + "\n")
  records = each("a", large())
  try_stored(Script { steps: [:read_to_end] }, header + records, records, header)
  expect Exec.stdin_of(0) == header + records
}

test "no child is started for a header that's lost or changed, or is all of the parcel" {
  header = each("", "ID\n", "id\n\n", "id\na\n", "id\na\nb\n")
  expect try_stored(
    Script { steps: [:read_to_end] },
    "id\na\n",
    "a\n",
    header,
  ) fails Undelivered.damaged
  expect Exec.calls.is_empty()
}

// Only the first third of this has been read by the time that the pipe is full.
fn very_large() -> Text { large().repeat(3) }

type Change = overwrite(Size) | cut_to(Size)

// Changes the parcel's file while its child, which has started, has read none of it.
fn try_with_change(change: Change) {
  slow = Script { steps: [:sleep(1s), :read_to_end] }
  _ = tasks.all(
    () => try_parcel(slow, very_large()),
    () => {
      _ = tasks.sleep(500ms)
      expect Exec.calls.size == 1
      file = Spool.open(".").top.open_to_write(layout.file(7, :records))
      match change {
        :overwrite(at) => file.write_at(at, "X")
        :cut_to(size) => file.resize(size)
      }
    },
  )
}

test "a child never gets the end of a parcel whose file changes after it has started" {
  at = each(400_000, very_large().size - 1)
  expect try_with_change(each(Change.overwrite(at), Change.cut_to(at))) fails Undelivered.damaged
  expect Exec.stdin_of(0).size < very_large().size and Exec.signals.first() == :kill
}

test "a change to bytes that have been sent, or past the parcel's end, doesn't reach the child" {
  try_with_change(:overwrite(each(0, very_large().size)))
  expect Exec.stdin_of(0) == very_large()
}

expect judge(:exited(0), true, false, false) fails Undelivered.unread
expect judge(:exited(0), true, true, true) fails Undelivered.left_processes
