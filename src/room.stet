// A long outage fills the disk. Exiting then would break the service's pipe, so the input is held
// back until deliveries, or an operator, have made room.
import io
import tasks
import ./layout
import ./spool { Spool }

const retry_interval = 1s

// The reserve file keeps this much room for the small writes without which a full disk would stay
// full: an entry in the journal, an `aside` file, a request, a write-off, the file of turns, and
// the header of a parcel that a crash left open. Those go through `use_reserve_for`.
const reserve_bytes = 64 << 10

// Paces the tries at one piece of work.
pub type Waiter { has_reported: Bool = false }

pub fn Waiter.new() -> Waiter { Waiter {} }

// Pauses if the failure is a full disk, and passes any other on.
pub fn Waiter.pause_after(edit self, failure: io.Error) {
  if failure.reason is not :full { fail failure }
  if not @has_reported { Log.line("parcels: waiting for room on the disk: {failure}") }
  @has_reported = true
  if tasks.sleep(retry_interval) is not :woke { fail failure }
}

// Calls `write` until it no longer finds the disk full.
pub fn wait_for<T: Owned>(write: fn() -> T fails io.Error) -> T {
  var waiter = Waiter.new()
  loop {
    return write() catch e {
      waiter.pause_after(e)
      continue
    }
  }
}

// Like `wait_for`, but gives up the reserve before it waits.
pub fn use_reserve_for(spool: Spool, write: fn() fails io.Error) {
  wait_for(() => write() catch io.Error { reason: :full, .. } {
    spool.remove_reserve()
    write()
  })
}

// Called before each write that can wait or be left out, such as of records or of a failure note,
// so that it never takes the reserve's room.
pub fn restore_reserve(spool: Spool) {
  // A power cut may have left the file there but empty.
  if spool.top.stat(layout.reserve)?.size == reserve_bytes { return }
  spool.top.save(layout.reserve, List.filled(reserve_bytes, u8(0)), durable: false)
}

// Whether the reserve has been given up, and less than half of its room is left.
pub fn is_running_low(spool: Spool) -> Bool {
  not spool.top.exists(layout.reserve)
    and Disk.free_space(spool.top.open(layout.journal).handle) is :ok(free)
    and free < reserve_bytes / 2
}
