// One try at delivering a parcel: start a child, pipe the parcel to it, and judge how that went.
import crc
import exec
import io
import net
import tasks
import ./ledger { Parcel }

// What to run for each parcel, and how long it may take.
pub data Recipient { command: Command, timeout: Duration }

// Why a parcel wasn't delivered.
pub type Undelivered =
  | damaged
  | not_started(Text)
  | timed_out
  | interrupted
  | exited(Int)
  | killed(Int)
  | unwritten
  | unread
  | left_processes

pub Undelivered is Shown {
  fn text(self) -> LogLine {
    match self {
      :damaged => "its file no longer has the bytes that it was closed with"
      :not_started(cause) => "the command didn't start: {cause}"
      :timed_out => "the command took too long"
      :interrupted => "the command was interrupted"
      :exited(code) => "the command exited with {code}"
      :killed(signal) => "the command was killed by signal {signal}"
      :unwritten => "the command exited before the whole parcel was written"
      :unread => "the command exited without reading the whole parcel"
      :left_processes => "the command left processes running, which were killed"
    }
  }
}

// How long a child has between SIGTERM and SIGKILL.
const grace = 2s

const piece_bytes = 64 << 10

// Returns only if the parcel was delivered. `file` has its bytes.
pub fn deliver(recipient: Recipient, parcel: Parcel, file: io.File) {
  claim if succeeds {
    feed(parcel: parcel) returned true and exec.wait_for_end returned :exited(0)
  }

  // No child sees any of a file that was damaged while it waited.
  if not read_pieces(parcel, file, _ => tasks.yield_now()) { fail Undelivered.interrupted }

  // Keeping the read end shows afterward whether the child left anything in the pipe.
  (read_end, write_end) = match take Exec.pipe() {
    :ok(reader, writer) => (reader, writer)
    :failed(cause) => fail Undelivered.not_started("{cause}")
  }

  child = start(recipient, parcel, read_end)
  is_written = tasks.limit_waits(recipient.timeout, () => {
    is_fed = tasks.cancel_when(() => feed(parcel, file, write_end), () => wait_for_exit(child))
    wait_for_exit(child)
    is_fed
  }) catch e {
    abort(child, false)
    fail e
  }

  if not Exec.has_ended(child) {
    abort(child, is_written)
    fail if tasks.is_canceled() { Undelivered.interrupted } else { Undelivered.timed_out }
  }

  // The child has ended, so these don't wait, and a cancel mustn't hide their answers.
  (left_processes, ending) = tasks.uncanceled(forever, () => {
    (exec.wait_and_kill_leftovers(child) != false, exec.wait_for_end(child))
  })

  Net.close(write_end)
  judge(ending, is_written, is_drained(read_end), left_processes)
}

fn judge(ending: exec.StopResult, is_written: Bool, is_read: Bool, left_processes: Bool) {
  claim succeeds == (ending is :exited(0) and is_written and is_read and not left_processes)

  match ending {
    :exited(0) => {}
    :exited(code) => fail Undelivered.exited(code)
    :killed(signal) => fail Undelivered.killed(signal)
    :gone | :timed_out => fail Undelivered.interrupted
  }

  if not is_written { fail Undelivered.unwritten }
  if not is_read { fail Undelivered.unread }

  // They may have been the ones that were doing the work, as after `tee >(upload)`.
  if left_processes { fail Undelivered.left_processes }
}

fn start(recipient: Recipient, parcel: Parcel, input: net.Conn) -> exec.Child {
  options = exec.Start {
    input: :conn(input.id()),
    output: :inherit,
    error: :inherit,
    group: :tree(0s),  // Nothing from this attempt can still be running during the next.
    env: [
      exec.Variable { name: "PARCEL_NUMBER", value: "{parcel.number}" },
      exec.Variable { name: "PARCEL_FIRST_RECORD", value: "{parcel.first_record}" },
      exec.Variable { name: "PARCEL_LAST_RECORD", value: "{parcel.last_record}" },
      exec.Variable { name: "PARCEL_BYTES", value: "{parcel.bytes}" },
      exec.Variable { name: "PARCEL_CRC32", value: Int(parcel.crc32).hex(8) },
    ],
  }

  match take exec.start(recipient.command, options) {
    :started(child) => child
    :not_runnable => fail Undelivered.not_started("it isn't a program")
    :failed(cause) => fail Undelivered.not_started("{cause}")
  }
}

// Passes the parcel's bytes to `send` for as long as that returns true, and says whether it took
// them all. The last piece is held back unless the checksum is right.
fn read_pieces(parcel: Parcel, file: io.File, send: fn([u8]) -> Bool) -> Bool {
  var at = 0, checksum: u32 = 0
  while at < parcel.bytes {
    piece = file.read_exact(at, min(piece_bytes, parcel.bytes - at)) else fail Undelivered.damaged
    at += piece.size
    checksum = crc.crc32(checksum, piece)
    if at == parcel.bytes and checksum != parcel.crc32 { fail Undelivered.damaged }
    if not send(piece) { return false }
  }

  true
}

// Writes the parcel to the pipe, and returns whether all of it was written.
fn feed(parcel: Parcel, file: io.File, pipe: net.Conn) -> Bool {
  claim if succeeds and result {
    Net.write.calls.sum(call => call.args.bytes.size) == parcel.bytes
      and every Net.write(_, _) returned answer { answer is :sent }
  }

  // A child is never told that its input has ended while it has only a part.
  claim before Net.close(_) {
    Net.write.calls.sum(call => call.args.bytes.size) == parcel.bytes
  }

  if not read_pieces(parcel, file, piece => Net.write(pipe, piece) is :sent) { return false }

  Net.close(pipe)
  true
}

fn wait_for_exit(child: exec.Child) { _ = Exec.wait_without_reaping(child) }

// A child that has only part of its parcel gets no time in which to pass that on.
fn abort(child: exec.Child, has_whole_parcel: Bool) {
  _ = exec.stop(child, if has_whole_parcel { :term } else { :kill }, grace)
}

fn is_drained(pipe: net.Conn) -> Bool {
  var rest = List<u8>()
  Net.read_some(pipe, edit rest, 1) is :closed | :ok(0)
}
