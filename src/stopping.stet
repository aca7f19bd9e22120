// Lets work go on for a while after its task is canceled. `as_cleanup` would too, but if the time
// runs out, the runtime logs that as a failure.
import tasks

shared port Stop = Flag { raise, is_raised }

type Flag { is_up: Bool = false }

fn Flag.raise(edit self) { @is_up = true }
fn Flag.is_raised(self) -> Bool { @is_up }

// Runs `work`, and passes a cancel on to it only after `delay`.
pub fn delay_cancel<E>(delay: Duration, work: fn() fails E) {
  raised = tasks.Notify.new()
  with Stop = Flag {} {
    tasks.cancel_when(
      () => tasks.uncanceled(forever, () => tasks.cancel_when(work, () => {
        if raised.wait_until(() => Stop.is_raised()) { _ = tasks.sleep(delay) }
      })),
      () => {
        _ = tasks.sleep(forever)  // Only a cancel ends this.
        Stop.raise()
        raised.wake_all()
      },
    )
  }
}
