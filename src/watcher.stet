// Tells the schedule what the operator has ordered, and decides when the run's work is over.
import tasks
import ./requests
import ./schedule { Jobs }
import ./spool { Spool }

const look_interval = 500ms

// Other tasks run after each batch of this many orders.
const batch_size = 1000

// Returns once the input has ended and no parcel is left to try, or when it's canceled. Fails
// if the spool has been moved.
pub fn run(spool: Spool) {
  var written_off = Set<Int>()
  loop {
    // The last look begins after the work has ended, so it misses no order that came before that.
    was_idle = Jobs.is_idle()
    tasks.uncanceled(forever, () => {
      spool.check_in_place()
      look_for_retries(spool)
      look_for_write_offs(spool, edit written_off)
    })

    if tasks.is_canceled() or (was_idle and Jobs.close_if_idle()) { return }
    _ = schedule.changed.wait_until(look_interval, () => Jobs.is_idle())
  }
}

fn look_for_retries(spool: Spool) {
  for batch in spool.list_orders(:retry).chunks(batch_size) {
    // A parcel's courier decides whether a request has come too late for its try.
    numbers =
      batch.filter(number => not Jobs.is_in_progress(number) and requests.collect(spool, number))
    Jobs.put_back(Set.of(numbers), Clock.monotonic())
    _ = tasks.yield_now()
  }
}

// A courier drops a parcel that's written off, so each new one is put back for that.
fn look_for_write_offs(spool: Spool, edit seen: Set<Int>) {
  numbers = spool.list_orders(:written_off).filter(number => not seen.has(number))
  if numbers.is_empty() { return }
  seen.extend(numbers)
  Jobs.put_back(Set.of(numbers), Clock.monotonic())
}
