// Decides which parcel to try next, and how long a failed one waits.
import tasks
import ./ledger { Parcel }

pub data Pauses { first: Duration, longest: Duration } where 0s < first <= longest

// Returns the pause that follows one of `previous`, which is 0s before the first failure.
pub fn next_pause(previous: Duration, pauses: Pauses) -> Duration {
  require 0s <= previous <= pauses.longest
  claim result > previous or result == pauses.longest

  // A failing command is never run in a tight loop, nor put off for ever.
  claim pauses.first <= result <= pauses.longest

  (previous * 2).clamp(pauses.first, pauses.longest)
}

// A parcel that's still to be delivered. `pause` is what it waited after its last failure.
pub data Job { parcel: Parcel, due: MonotonicTime, pause: Duration = 0s }

// Going by when each fell due means that neither retries nor fresh parcels can starve the others.
fn comes_before(a: Job, b: Job) -> Bool {
  a.due < b.due or (a.due == b.due and a.parcel.number < b.parcel.number)
}

pub type Schedule {
  pauses: Pauses,
  queued: Heap<Job> = Heap(),
  in_progress: Size = 0,
  expects_more: Bool = true,
}
  claim is_heap(@queued.items(), comes_before)

pub shared port Jobs = Schedule { add, end_input, next, finish, retry }

// Woken when `next` may have a different answer.
pub const changed = tasks.Notify.new()

pub fn Schedule.new(pauses: Pauses) -> Schedule { Schedule { pauses } }

pub fn Schedule.add(edit self, parcel: Parcel, now: MonotonicTime) {
  @queued.push(Job { parcel, due: now }, comes_before)
  changed.wake_all()
}

pub fn Schedule.end_input(edit self) {
  @expects_more = false
  changed.wake_all()
}

pub type Next = start(Job) | wait(Duration) | all_delivered

// A job that this hands out has to come back to `finish` or `retry`.
pub fn Schedule.next(edit self, now: MonotonicTime) -> Next {
  // A parcel that's pausing isn't tried early, and doesn't hold up one that's due.
  claim (result is :start(_)) == (old @queued).items().any(job => job.due <= now)
  claim if result is :start(job) { job.due <= now }

  claim (result is :all_delivered)
    == old (@queued.is_empty() and @in_progress == 0 and not @expects_more)

  due = @queued.peek()?.due else {
    return if @in_progress == 0 and not @expects_more { :all_delivered } else { :wait(forever) }
  }

  if due > now { return :wait(due - now) }
  @in_progress += 1
  :start(@queued.pop(comes_before) else panic("there's a job at the front"))
}

pub fn Schedule.finish(edit self) {
  @in_progress -= 1
  changed.wake_all()
}

// Queues a job that has failed, and returns how long it will pause.
pub fn Schedule.retry(edit self, job: Job, now: MonotonicTime) -> Duration {
  // It's the very same parcel that's tried again.
  claim @queued.items().has(Job { parcel: job.parcel, due: now + result, pause: result })
  claim result > job.pause or result == @pauses.longest

  pause = next_pause(job.pause, @pauses)
  @queued.push(Job { ..job, due: now + pause, pause }, comes_before)
  @finish()
  pause
}
