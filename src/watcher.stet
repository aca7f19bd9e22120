// Tells the schedule what the operator has ordered, and decides when the run's work is over.
import tasks
import ./requests
import ./schedule { Jobs }
import ./spool { Spool }

const look_interval = 500ms

// Other tasks run after each batch of this many orders.
const batch_size = 1000

// Returns once the input has ended and no parcel is left to try, or when it's canceled.
pub fn run(spool: Spool) {
  while not tasks.is_canceled() {
    // The last look begins after the work has ended, so it misses no order that came before that.
    was_idle = Jobs.is_idle()
    tasks.uncanceled(forever, () => look(spool))
    if was_idle and Jobs.close_if_idle() { return }
    _ = schedule.changed.wait_until(look_interval, () => Jobs.is_idle())
  }
}

fn look(spool: Spool) {
  for batch in spool.list_orders(:retry).chunks(batch_size) {
    // A parcel's courier decides whether a request has come too late for its try.
    numbers =
      batch.filter(number => not Jobs.is_in_progress(number) and requests.collect(spool, number))
    Jobs.put_back(Set.of(numbers), Clock.monotonic())
    _ = tasks.yield_now()
  }
}
