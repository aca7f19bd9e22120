// Writes a run's messages to standard error, and never waits for its reader. The usual log does,
// and that holds up every task.
import exec
import net
import system { LogRecord }
import tasks

const retry_interval = 100ms

// At the end of a run, a slow reader has this long to make room for its last words.
const last_wait = 1s

// `unsent` is what's left of the first message that didn't fit. Those after it are only counted.
pub type Outlet { stream: net.ConnId?, unsent: List<u8> = [], dropped: Size = 0 }

pub shared port Messages = Outlet { say, catch_up }

const fell_behind = tasks.Notify.new()

pub fn Outlet.open() -> Outlet {
  Outlet { stream: if Exec.standard_stream(:error) is :ok(stream) { stream } else { none } }
}

pub fn Outlet.say(edit self, line: LogLine) {
  // With no stream of its own, a message that waits is better than none at all.
  if @stream is none { return Log.line(line) }
  if @catch_up() { @unsent = @write("{line}\n") } else { @dropped += 1 }

  if not @unsent.is_empty() { fell_behind.wake_all() }
}

// Writes what's overdue, as far as there's room, and returns whether that was all.
pub fn Outlet.catch_up(edit self) -> Bool {
  if not @unsent.is_empty() { @unsent = @write(@unsent) }
  if @unsent.is_empty() and @dropped > 0 {
    noun = if @dropped == 1 { "message" } else { "messages" }
    count = "parcels: dropped {@dropped} {noun} while standard error was full\n"
    rest = @write(count)

    // Until some of this line has gone, it can still count more.
    if rest.size < count.size { (@unsent, @dropped) = (rest, 0) }
  }

  @unsent.is_empty() and @dropped == 0
}

// Returns the bytes that there was no room for.
fn Outlet.write(self, bytes: [u8]) -> List<u8> {
  if @stream is some(stream) and Net.write_some(stream, bytes) is :sent(size) {
    copy bytes[size..]
  } else {
    copy bytes
  }
}

// Sends all that's logged to `Messages`.
pub data Unblocked {}

pub Unblocked is Log {
  forward is_enabled
  fn line(self, line: LogLine) { Messages.say(line) }
  fn record(self, record: LogRecord) { Messages.say(record.text()) }
}

// Runs `work`, and meanwhile catches up whenever the reader has made room.
pub fn beside<R: Owned>(work: fn() -> R) -> R {
  outcome = tasks.cancel_when(work, () => {
    while catch_up_slowly() and fell_behind.wait() is :woke {}
  })

  _ = tasks.limit_waits(last_wait, catch_up_slowly)
  outcome
}

// Returns false if it's canceled first.
fn catch_up_slowly() -> Bool {
  while not Messages.catch_up() {
    if tasks.sleep(retry_interval) is not :woke { return false }
  }

  true
}
