// One try at delivering a parcel: start a child, pipe the parcel to it, and judge how that went.
import exec
import io
import net
import tasks
import ./closed_parcel { Changed, Reader, Stored, Unfinished, matches }
import ./ledger { Parcel }
import ./spool { Spool }
import ./stopping

// What to run for each parcel, how long it may take, and whether it may leave processes running.
pub data Recipient { command: Command, timeout: Duration, allows_leftovers: Bool = false }

// Why a parcel wasn't delivered.
pub type Undelivered =
  | unreadable(io.Error)
  | damaged
  | not_started(Text)
  | timed_out
  | interrupted
  | exited(Int)
  | killed(Int)
  | unwritten
  | unread
  | left_processes

pub Undelivered is Shown {
  fn text(self) -> LogLine {
    match self {
      :unreadable(failure) => "{failure}"
      :damaged => "{Changed {}}"
      :not_started(cause) => "the command didn't start: {cause}"
      :timed_out => "the command took too long"
      :interrupted => "the try was interrupted"
      :exited(code) => "the command exited with {code}"
      :killed(signal) => "the command was killed by signal {signal}"
      :unwritten => "the command exited before the whole parcel was written"
      :unread => "the command exited without reading the whole parcel"
      :left_processes =>
        "the command left processes running, which were killed (see --allow-leftovers)"
    }
  }
}

// How long a child that has started may go on after a cancel, so its parcel needn't be sent again.
const time_to_finish = 5s

// How long a child has between SIGTERM and SIGKILL.
const grace = 2s

// Returns only if the parcel was delivered. `held` stays open until the child and all that it
// starts are gone, even if this program is killed. It's closed as this ends, so the try is over
// before anyone can see its outcome.
pub fn deliver(spool: Spool, recipient: Recipient, parcel: Parcel, take held: io.File) {
  claim if succeeds {
    feed(parcel: parcel) returned true
      and is_drained returned true
      and exec.wait_for_end returned :exited(0)
  }

  claim never uses Net.write except [feed]

  // No child sees any of a file that was damaged while it waited.
  claim before start(_, started, _, _) {
    started == parcel and closed_parcel.verify(parcel: parcel) returned _
  }

  {
    Stored { header, records } = closed_parcel.open(spool, parcel.number)
    closed_parcel.verify(parcel, header, records)
    stopping.delay_cancel(time_to_finish, () => run_child(recipient, parcel, header, records, held))
  } catch e {
    fail match e {
      Undelivered(cause) => cause
      Changed(_) => Undelivered.damaged
      Unfinished(_) => Undelivered.interrupted
      io.Error(failure) => Undelivered.unreadable(failure)
    }
  }
}

fn run_child(recipient: Recipient, parcel: Parcel, header: [u8], file: io.File, held: io.File) {
  // Keeping the read end shows afterward whether the child left anything in the pipe.
  (read_end, write_end) = match take Exec.pipe() {
    :ok(reader, writer) => (reader, writer)
    :failed(cause) => fail Undelivered.not_started("{cause}")
  }

  child = start(recipient, parcel, read_end, held)
  is_written = tasks.limit_waits(recipient.timeout, () => {
    is_fed =
      tasks.cancel_when(() => feed(parcel, header, file, write_end), () => wait_for_exit(child))
    wait_for_exit(child)
    is_fed
  }) catch e {
    abort(child, false)
    fail e
  }

  if not Exec.has_ended(child) {
    abort(child, is_written)
    fail if tasks.is_canceled() { Undelivered.interrupted } else { Undelivered.timed_out }
  }

  // The child has ended, so these don't wait, and a cancel mustn't hide their answers.
  (left_processes, ending) = tasks.uncanceled(forever, () => {
    (exec.wait_and_kill_leftovers(child) != false, exec.wait_for_end(child))
  })

  Net.close(write_end)
  judge(ending, is_written, is_drained(read_end), left_processes and not recipient.allows_leftovers)
}

fn judge(ending: exec.StopResult, is_written: Bool, is_read: Bool, left_processes: Bool) {
  claim succeeds == (ending is :exited(0) and is_written and is_read and not left_processes)

  match ending {
    :exited(0) => {}
    :exited(code) => fail Undelivered.exited(code)
    :killed(signal) => fail Undelivered.killed(signal)
    :gone | :timed_out => fail Undelivered.interrupted
  }

  if not is_written { fail Undelivered.unwritten }
  if not is_read { fail Undelivered.unread }

  // They may have been the ones that were doing the work, as after `tee >(upload)`.
  if left_processes { fail Undelivered.left_processes }
}

fn start(recipient: Recipient, parcel: Parcel, input: net.Conn, held: io.File) -> exec.Child {
  lent = match take Exec.from_file(held.handle, 0) {
    :ok(conn) => conn
    :failed(cause) => fail Undelivered.not_started("{cause}")
  }

  options = exec.Start {
    input: :conn(input.id()),
    output: :inherit,
    error: :inherit,
    extra_fds: [lent.id()],
    first_extra_fd: 10,  // Shell scripts use those below for themselves.
    group: :tree(0s),    // Nothing from this attempt can still be running during the next.
    env: [
      exec.Variable { name: "PARCEL_NUMBER", value: "{parcel.number}" },
      exec.Variable { name: "PARCEL_FIRST_RECORD", value: "{parcel.first_record}" },
      exec.Variable { name: "PARCEL_LAST_RECORD", value: "{parcel.last_record}" },
      exec.Variable { name: "PARCEL_BYTES", value: "{parcel.bytes}" },
      exec.Variable { name: "PARCEL_CRC32", value: Int(parcel.crc32).hex(8) },
    ],
  }

  match take exec.start(recipient.command, options) {
    :started(child) => child
    :not_runnable => fail Undelivered.not_started("it isn't a program")
    :failed(cause) => fail Undelivered.not_started("{cause}")
  }
}

spec fn written() -> [u8] { Net.write.calls.flat_map(call => call.args.bytes) }

// Writes the parcel to the pipe, and returns whether all of it was written.
fn feed(parcel: Parcel, header: [u8], file: io.File, pipe: net.Conn) -> Bool {
  claim if succeeds and result {
    matches(parcel, written()) and every Net.write(_, _) returned answer { answer is :sent }
  }

  // However the file changes meanwhile, a child that gets the last byte has the right checksum.
  claim before Net.write(_, piece) {
    written().size + piece.size < parcel.bytes or matches(parcel, written() + piece)
  }

  // A child is never told that its input has ended while it has only a part.
  claim before Net.close(_) { matches(parcel, written()) }

  var reader = Reader.new(parcel, header)
  while reader.next(file) is some(piece) {
    invariant reader.parcel == parcel and reader.given == written()

    if Net.write(pipe, piece) is not :sent { return false }
  }

  Net.close(pipe)
  true
}

fn wait_for_exit(child: exec.Child) { _ = Exec.wait_without_reaping(child) }

// A child that has only part of its parcel gets no time in which to pass that on.
fn abort(child: exec.Child, has_whole_parcel: Bool) {
  _ = exec.stop(child, if has_whole_parcel { :term } else { :kill }, grace)
}

fn is_drained(pipe: net.Conn) -> Bool {
  var rest = List<u8>()
  Net.read_some(pipe, edit rest, 1) is :closed | :ok(0)
}
