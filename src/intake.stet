// Reads standard input into parcels, and closes each one when its time or its size is up.
import io
import tasks
import ./cutting { Instant, Splitter }
import ./journal
import ./ledger { Contents, Numbering, Positive, Reason }
import ./open_parcel { OpenParcel }
import ./schedule { Jobs }
import ./spool { Spool }

pub data Limits { max_bytes: Positive, max_age: Duration }

const chunk_bytes = 64 << 10

// A wait doesn't notice that the clock has been set, so it mustn't last long while a parcel is
// open.
const clock_check_interval = 1s

// A power cut loses about this much of the latest input, at most.
const sync_interval = 1s

pub data InputFailed { reason: LogLine }

InputFailed is Shown {
  fn text(self) -> LogLine { "can't read standard input: {@reason}" }
}

type Intake {
  spool: Spool,
  limits: Limits,
  numbering: Numbering,
  splitter: Splitter = Splitter.new(),
  open: OpenParcel? = none,
}

// Returns once the input has ended, and all of it is in closed parcels.
pub fn run(spool: Spool, limits: Limits, numbering: Numbering) {
  var intake = Intake { spool, limits, numbering }
  if open_parcel.salvage(spool, numbering.parcels + 1) is some(contents) {
    intake.record(contents, :recovery)
  }

  while intake.read(chunk_bytes) is not :ended {}
  intake.finish(:end_of_input)
  Jobs.end_input()
}

fn read_clocks() -> Instant { Instant { date: Clock.now(), steady: Clock.monotonic() } }

type Input = arrived | quiet | ended

// Waits for input, but only until the open parcel needs attention.
fn Intake.read(edit self, max_bytes: Size) -> Input {
  match tasks.limit_waits(@longest_wait(), () => Stdin.read(max_bytes)) {
    :ok(chunk) => {
      @accept(@splitter.add(chunk))
      :arrived
    }
    :timed_out | :canceled => {
      @keep_time()
      :quiet
    }
    :closed => :ended
    :failed(cause) => fail InputFailed { reason: "{cause}" }
    :malformed => fail InputFailed { reason: "the read broke off" }
  }
}

fn Intake.longest_wait(self) -> Duration {
  open = @open else return forever
  now = read_clocks()
  wait = min(cutting.time_left(open.opened, now, @limits.max_age), clock_check_interval)
  if open.unsynced_since is some(since) {
    min(wait, since + sync_interval - now.steady)
  } else {
    wait
  }
}

fn Intake.accept(edit self, records: [u8]) {
  @keep_time()
  var rest = records
  while not rest.is_empty() {
    if @open is none {
      @open = OpenParcel.create(@spool, @numbering.parcels + 1, read_clocks())
    }

    edit open = @open else panic("it has just been opened")
    size = cutting.bytes_that_fit(rest, open.size(), @limits.max_bytes)
    if size > 0 { open.add(rest[..size]) }
    rest = rest[size..]
    if not rest.is_empty() or open.size() >= @limits.max_bytes { @close(:size) }
  }
}

fn Intake.finish(edit self, reason: Reason) {
  @accept(@splitter.finish())
  @close(reason)
}

// Closes the open parcel, if there is one.
fn Intake.close(edit self, reason: Reason) {
  open = @open.take() else return
  @record(open.seal(), reason)
}

// Gives a parcel its range. Its bytes have to be durable already.
fn Intake.record(edit self, contents: Contents, reason: Reason) {
  // No child hears of a parcel whose number or range a crash could still change.
  claim before Jobs.add(added, _) { journal.append(entry: :closed(added)) returned _ }

  parcel = @numbering.assign(contents, Clock.now(), reason)
  journal.append(@spool.journal(), :closed(parcel))
  io.remove(@spool.file(parcel.number, :marks), durable: false)
  Jobs.add(parcel, Clock.monotonic())
}

// Attends to the open parcel when its time has come.
fn Intake.keep_time(edit self) {
  edit open = @open else return
  now = read_clocks()
  if cutting.expiry(open.opened, now, @limits.max_age) is some(reason) { return @close(reason) }
  if open.unsynced_since is some(since) and now.steady - since >= sync_interval { open.sync() }
}
