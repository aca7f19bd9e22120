// Decides which parcel to try next, and how long a failed one waits.
import tasks
import ./ledger { Parcel, Positive }

pub data Pauses { first: Duration, longest: Duration } where 0s < first <= longest

// Returns the pause that follows one of `previous`, which is 0s before the first failure.
pub fn next_pause(previous: Duration, pauses: Pauses) -> Duration {
  require 0s <= previous <= pauses.longest
  claim result > previous or result == pauses.longest

  // A failing command is never run in a tight loop, nor put off for ever.
  claim pauses.first <= result <= pauses.longest

  (previous * 2).clamp(pauses.first, pauses.longest)
}

// A parcel that's still to be delivered. `pause` is what it waited after its last failure.
pub data Job { parcel: Parcel, due: MonotonicTime, pause: Duration = 0s }

// Going by when each fell due means that neither retries nor fresh parcels can starve the others.
fn comes_before(a: Job, b: Job) -> Bool {
  a.due < b.due or (a.due == b.due and a.parcel.number < b.parcel.number)
}

fn Job.is_retry(self) -> Bool { @pause > 0s }

pub type Schedule {
  pauses: Pauses,
  couriers: Positive,
  fresh: Heap<Job> = Heap(),
  failed: Heap<Job> = Heap(),
  in_progress: List<Job> = [],
  expects_more: Bool = true,
}
  claim is_heap(@fresh.items(), comes_before) and is_heap(@failed.items(), comes_before)
  claim every job in @fresh.items() { not job.is_retry() }

  // While a fresh parcel may need a courier, retries don't have them all, unless there's only one.
  claim if @expects_more or not @fresh.is_empty() {
    @in_progress.count(job => job.is_retry()) <= max(@couriers - 1, 1)
  }

pub shared port Jobs = Schedule { add, end_input, next, finish, retry }

// Woken when `next` may have a different answer.
pub const changed = tasks.Notify.new()

pub fn Schedule.new(pauses: Pauses, couriers: Positive) -> Schedule {
  Schedule { pauses, couriers }
}

pub fn Schedule.add(edit self, parcel: Parcel, now: MonotonicTime) {
  require @expects_more

  @fresh.push(Job { parcel, due: now }, comes_before)
  changed.wake_all()
}

pub fn Schedule.end_input(edit self) {
  @expects_more = false
  changed.wake_all()
}

// A command that hung once may well hang again, so retries leave a courier for fresh parcels.
fn Schedule.has_room_for_retry(self) -> Bool {
  @in_progress.count(job => job.is_retry()) < max(@couriers - 1, 1)
    or (@fresh.is_empty() and not @expects_more)
}

fn Schedule.is_retry_next(self) -> Bool {
  retry = @failed.peek() else return false
  if @fresh.peek() is some(fresh) and comes_before(fresh, retry) { return false }
  @has_room_for_retry()
}

fn Schedule.is_over(self) -> Bool {
  @fresh.is_empty() and @failed.is_empty() and @in_progress.is_empty() and not @expects_more
}

pub type Next = start(Job) | wait(Duration) | all_delivered

// A job that this hands out has to come back to `finish` or `retry`.
pub fn Schedule.next(edit self, now: MonotonicTime) -> Next {
  // A parcel that's pausing isn't tried early, and doesn't hold up one that's due.
  claim (result is :start(_))
    == old (@fresh.items().any(job => job.due <= now)
      or (@has_room_for_retry() and @failed.items().any(job => job.due <= now)))
  claim if result is :start(job) { job.due <= now }

  claim (result is :all_delivered)
    == old (@fresh.is_empty()
      and @failed.is_empty()
      and @in_progress.is_empty()
      and not @expects_more)

  if @is_over() { return :all_delivered }
  edit queue = if @is_retry_next() { @failed } else { @fresh }
  due = queue.peek()?.due else return :wait(forever)
  if due > now { return :wait(due - now) }
  job = queue.pop(comes_before) else panic("there's a job at the front")
  @in_progress.push(job)
  :start(job)
}

pub fn Schedule.finish(edit self, job: Job) {
  @in_progress.remove(@in_progress.find(job) else panic("the job was handed out"))
  changed.wake_all()
}

// Queues a job that has failed, and returns how long it will pause.
pub fn Schedule.retry(edit self, job: Job, now: MonotonicTime) -> Duration {
  // It's the very same parcel that's tried again.
  claim @failed.items().has(Job { parcel: job.parcel, due: now + result, pause: result })
  claim result > job.pause or result == @pauses.longest

  pause = next_pause(job.pause, @pauses)
  @failed.push(Job { ..job, due: now + pause, pause }, comes_before)
  @finish(job)
  pause
}
