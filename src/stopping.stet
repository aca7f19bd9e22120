// How a signal stops a run.
import sockets
import tasks
import unix

// Lets a task ask whether the run is stopping. `level` is none if signals can't be caught.
pub type Stop { level: Int? }

// A signal takes a while to cancel the work, and a command that got one later can die sooner. So
// this also asks the system, which knows of any signal that has been sent.
pub fn Stop.has_come(self) -> Bool {
  // By the time of a cancel the signals have been released, and the system no longer tells of one.
  if tasks.is_canceled() { return true }

  // Asking is a wait, so that release and that cancel can also come in the middle of it.
  @signal_within(0s) is not none or tasks.is_canceled()
}

fn Stop.signal_within(self, time: Duration) -> unix.SignalKind? {
  if Signals.received(try @level, time.ms()) is :ok(signal) { signal } else { none }
}

// A signal cancels `work`, and the program ends by that signal once main returns. There's no limit
// on the time to stop, since giving up would lose input that has been read.
//
// The signals are released before the work ends. While they're caught, each read of standard input
// after one takes a millisecond, and the intake finishes its last line a byte at a time.
pub fn until_stopped<E>(work: concurrent fn(Stop) fails E) {
  :held(level, _) =
    Signals.catch([:int, :term, :hup], false, forever.ms()) else return work(Stop { level: none })

  stop = Stop { level }
  _ = tasks.all(
    () => {
      while stop.signal_within(forever) is none and not tasks.is_canceled() {}
      if Signals.release(level, false) is some(signal) { Signals.exit_with_signal(signal) }
      tasks.cancel_siblings()
    },
    () => {
      work(stop)
      tasks.cancel_siblings()
    },
  )
}

shared port Cancel = Flag { raise, is_raised }

type Flag { is_up: Bool = false }

fn Flag.raise(edit self) { @is_up = true }
fn Flag.is_raised(self) -> Bool { @is_up }

// Runs `work`, and passes a cancel on to it only after `delay`. `as_cleanup` would too, but if the
// time runs out, the runtime logs that as a failure.
pub fn delay_cancel<E>(delay: Duration, work: fn() fails E) {
  raised = tasks.Notify.new()
  with Cancel = Flag {} {
    tasks.cancel_when(
      () => tasks.uncanceled(forever, () => tasks.cancel_when(work, () => {
        if raised.wait_until(() => Cancel.is_raised()) { _ = tasks.sleep(delay) }
      })),
      () => {
        _ = tasks.sleep(forever)  // Only a cancel ends this.
        Cancel.raise()
        raised.wake_all()
      },
    )
  }
}
