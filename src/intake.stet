// Reads standard input into parcels, and closes each one when its time or its size is up.
import io
import tasks
import ./cutting { Instant, Splitter }
import ./journal
import ./ledger { Contents, Numbering, Positive, Reason }
import ./open_parcel { OpenParcel }
import ./room
import ./schedule { Jobs }
import ./spool { Spool }

pub data Limits { max_bytes: Positive, max_age: Duration }

const chunk_bytes = 64 << 10

// A wait doesn't notice that the clock has been set, so it mustn't last long while a parcel is
// open.
const clock_check_interval = 1s

// A power cut loses about this much of the latest input, at most.
const sync_interval = 1s

// How long to go on reading after a cancel, and then how long to wait for the last record's end.
const wind_down_time = 1s

pub data InputFailed { reason: LogLine }

InputFailed is Shown {
  fn text(self) -> LogLine { "can't read standard input: {@reason}" }
}

type Intake {
  spool: Spool,
  limits: Limits,
  numbering: Numbering,
  splitter: Splitter = Splitter.new(),
  open: OpenParcel? = none,
  has_input_ended: Bool = false,
}

// Returns once the input has ended or the task is canceled, and all that was read is in closed
// parcels. A cancel only ends the wait for input, and never interrupts work on the disk.
pub fn run(spool: Spool, limits: Limits, numbering: Numbering) {
  var intake = Intake { spool, limits, numbering }
  tasks.uncanceled(forever, () => intake.close_salvaged())
  while not intake.has_input_ended and tasks.yield_now() { intake.read(chunk_bytes) }
  tasks.uncanceled(forever, () => {
    intake.wind_down()
    intake.finish()
  })

  Jobs.end_input()
}

fn Intake.close_salvaged(edit self) {
  contents = room.wait_for(() => open_parcel.salvage(@spool, @numbering.parcels + 1)) else return
  @record(contents, :recovery)
}

// Takes the last output of a service that's stopping too. If the service goes on, this stops
// between two records, so that the next run can take over the same pipe.
fn Intake.wind_down(edit self) {
  var deadline = Clock.monotonic() + wind_down_time
  while not @has_input_ended and Clock.monotonic() < deadline {
    @read(chunk_bytes, deadline - Clock.monotonic())
  }

  deadline = Clock.monotonic() + wind_down_time
  while not @has_input_ended
      and not @splitter.unfinished.is_empty()
      and Clock.monotonic() < deadline {
    @read(1, deadline - Clock.monotonic())
  }
}

fn read_clocks() -> Instant { Instant { date: Clock.now(), steady: Clock.monotonic() } }

// Waits for input, but only until the open parcel needs attention.
fn Intake.read(edit self, max_bytes: Size, timeout: Duration = forever) {
  match tasks.limit_waits(min(timeout, @longest_wait()), () => Stdin.read(max_bytes)) {
    :ok(chunk) => tasks.uncanceled(forever, () => @accept(@splitter.add(chunk)))
    :timed_out | :canceled => tasks.uncanceled(forever, () => @keep_time())
    :closed => @has_input_ended = true
    :failed(cause) => fail InputFailed { reason: "{cause}" }
    :malformed => fail InputFailed { reason: "the read broke off" }
  }
}

fn Intake.longest_wait(self) -> Duration {
  open = @open else return forever
  now = read_clocks()
  wait = min(cutting.time_left(open.opened, now, @limits.max_age), clock_check_interval)
  if open.unsynced_since is some(since) {
    min(wait, since + sync_interval - now.steady)
  } else {
    wait
  }
}

fn Intake.accept(edit self, records: [u8]) {
  var rest = records, waiter = room.Waiter.new()
  loop {
    // Time is kept while the disk is full too, since it may be the open parcel that has filled it.
    @keep_time()
    if rest.is_empty() { return }
    used = @open?.size() else 0
    size = cutting.bytes_that_fit(rest, used, @limits.max_bytes)
    if size > 0 {
      @store(rest[..size]) catch e {
        waiter.pause_after(e)
        continue
      }
    }

    rest = rest[size..]
    if not rest.is_empty() or used + size >= @limits.max_bytes { @close(:size) }
  }
}

// Adds records to the open parcel, or opens one with them. If it fails, it can be called again.
fn Intake.store(edit self, records: [u8]) {
  if edit @open is some(open) { return open.add(records) }
  room.restore_reserve(@spool)
  var fresh = OpenParcel.create(@spool, @numbering.parcels + 1, read_clocks())
  fresh.add(records)
  @open = fresh
}

fn Intake.finish(edit self) {
  @accept(@splitter.finish())
  @close(if @has_input_ended { :end_of_input } else { :stop })
}

// Closes the open parcel, if there is one.
fn Intake.close(edit self, reason: Reason) {
  // The journal never names bytes that a power cut could take away.
  claim before journal.append(_, _) { OpenParcel.seal returned _ }

  open = @open.take() else return
  @record(open.seal(), reason)
}

// Gives a parcel its range. Its bytes have to be durable already.
fn Intake.record(edit self, contents: Contents, reason: Reason) {
  // No child hears of a parcel whose number or range a crash could still change.
  claim before Jobs.add(added, _) { journal.append(entry: :closed(added)) returned _ }

  // And none is journaled and then left out of the schedule.
  claim if succeeds { Jobs.add.calls.size == 1 and journal.append.calls.size == 1 }

  parcel = @numbering.assign(contents, Clock.now(), reason)
  journal.append(@spool, :closed(parcel))
  io.remove(@spool.file(parcel.number, :marks), durable: false)
  Jobs.add(parcel, Clock.monotonic())
}

// Attends to the open parcel when its time has come.
fn Intake.keep_time(edit self) {
  edit open = @open else return
  now = read_clocks()
  if cutting.expiry(open.opened, now, @limits.max_age) is some(reason) { return @close(reason) }
  if open.unsynced_since is some(since) and now.steady - since >= sync_interval { open.sync() }
}
