// Decides which parcel to try next, and how long a failed one waits.
import tasks
import ./ledger { Parcel, Positive }

pub data Pauses { first: Duration, longest: Duration } where 0s < first <= longest

// Returns the pause that follows one of `previous`, which is 0s before the first failure.
pub fn next_pause(previous: Duration, pauses: Pauses) -> Duration {
  require 0s <= previous <= pauses.longest
  claim result > previous or result == pauses.longest

  // A failing command is never run in a tight loop, nor put off for ever.
  claim pauses.first <= result <= pauses.longest

  (previous * 2).clamp(pauses.first, pauses.longest)
}

// A parcel that's still to be delivered. `pause` is what it waited after its last failure.
pub data Job {
  parcel: Parcel,
  due: MonotonicTime,
  pause: Duration = 0s,
  failures: Size = 0,
  is_retry: Bool = false,
}

pub fn Job.afresh(self) -> Job { Job { ..self, pause: 0s, failures: 0 } }

// Going by when each fell due means that neither retries nor fresh parcels can starve the others.
fn comes_before(a: Job, b: Job) -> Bool {
  a.due < b.due or (a.due == b.due and a.parcel.number < b.parcel.number)
}

spec fn jobs_for(parcel: Parcel, jobs: [Job]) -> Int { jobs.count(job => job.parcel == parcel) }

pub type Schedule {
  pauses: Pauses,
  couriers: Positive,
  fresh: Heap<Job> = Heap(),
  failed: Heap<Job> = Heap(),
  in_progress: List<Job> = [],
  aside: List<Job> = [],
  expects_more: Bool = true,
  is_closed: Bool = false,
  added: ProofOnly<List<Parcel>> = proof_only([]),
  finished: ProofOnly<List<Parcel>> = proof_only([]),
}
  // No parcel is dropped, made up or doubled: each that was added is finished, queued, in progress
  // or set aside.
  claim every parcel: Parcel {
    @added.count_of(parcel)
      == @finished.count_of(parcel)
        + jobs_for(parcel, @fresh.items())
        + jobs_for(parcel, @failed.items())
        + jobs_for(parcel, @in_progress)
        + jobs_for(parcel, @aside)
  }

  claim is_heap(@fresh.items(), comes_before) and is_heap(@failed.items(), comes_before)
  claim every job in @fresh.items() { not job.is_retry }
  claim every job in @failed.items() { job.is_retry }

  // While a fresh parcel may need a courier, retries don't have them all, unless there's only one.
  claim if @expects_more or not @fresh.is_empty() {
    @in_progress.count(job => job.is_retry) <= max(@couriers - 1, 1)
  }

spec fn Schedule.queued(self) -> [Job] { @fresh.items() + @failed.items() }

pub shared port Jobs = Schedule {
  add,
  end_input,
  next,
  finish,
  back_off,
  postpone,
  set_aside,
  put_back,
  is_in_progress,
  is_idle,
  close_if_idle,
  has_set_aside,
}

// Woken when `next` may have a different answer.
pub const changed = tasks.Notify.new()

pub fn Schedule.new(pauses: Pauses, couriers: Positive) -> Schedule {
  Schedule { pauses, couriers }
}

pub fn Schedule.add(edit self, parcel: Parcel, now: MonotonicTime) {
  require @expects_more
  claim is_permutation(@queued(), old @queued() + [Job { parcel, due: now }])
  claim @added == old @added + [parcel] and @finished == old @finished

  @added = proof_only(@added + [parcel])
  @fresh.push(Job { parcel, due: now }, comes_before)
  changed.wake_all()
}

pub fn Schedule.end_input(edit self) {
  @expects_more = false
  changed.wake_all()
}

// A command that hung once may well hang again, so retries leave a courier for fresh parcels.
fn Schedule.has_room_for_retry(self) -> Bool {
  // A retry is held back only by other retries, and only from the last courier that they've left.
  claim result
    or (@in_progress.any(job => job.is_retry)
      and @couriers - @in_progress.count(job => job.is_retry) <= 1
      and (@expects_more or not @fresh.is_empty()))

  @in_progress.count(job => job.is_retry) < max(@couriers - 1, 1)
    or (@fresh.is_empty() and not @expects_more)
}

fn Schedule.is_retry_next(self) -> Bool {
  retry = @failed.peek() else return false
  if @fresh.peek() is some(fresh) and comes_before(fresh, retry) { return false }
  @has_room_for_retry()
}

// Whether the input has ended, and every parcel is finished or set aside.
pub fn Schedule.is_idle(self) -> Bool {
  @fresh.is_empty() and @failed.is_empty() and @in_progress.is_empty() and not @expects_more
}

// Until it's closed, the couriers stay for any parcel that may yet be put back.
pub fn Schedule.close_if_idle(edit self) -> Bool {
  @is_closed = @is_idle()
  changed.wake_all()
  @is_closed
}

pub type Next = start(Job) | wait(Duration) | all_done

// A job that this hands out has to come back to `finish`, `back_off`, `postpone` or `set_aside`.
pub fn Schedule.next(edit self, now: MonotonicTime) -> Next {
  // A parcel that's pausing isn't tried early, and doesn't hold up one that's due.
  claim (result is :start(_))
    == old (@fresh.items().any(job => job.due <= now)
      or (@has_room_for_retry() and @failed.items().any(job => job.due <= now)))
  claim if result is :start(job) { job.due <= now }

  // The job that's handed out is one that was queued, and the others stay.
  claim if result is :start(job) {
    is_permutation(@queued() + [job], old @queued()) and @in_progress == old @in_progress + [job]
  } else {
    identical(self, old self)
  }

  claim @added == old @added and @finished == old @finished

  // A courier never sleeps past the time of a job that it could start.
  claim if result is :wait(time) {
    time > 0s
      and (every job in @fresh.items() { time <= job.due - now })
      and if @has_room_for_retry() {
        every job in @failed.items() { time <= job.due - now }
      }
  }

  claim (result is :all_done)
    == old (@queued().is_empty()
      and @in_progress.is_empty()
      and not @expects_more
      and (@aside.is_empty() or @is_closed))

  // A run never ends while a parcel waits, unless it's set aside.
  claim if result is :all_done {
    every parcel in @added { @finished.has(parcel) or jobs_for(parcel, @aside) > 0 }
  }

  if @is_idle() and (@aside.is_empty() or @is_closed) { return :all_done }
  edit queue = if @is_retry_next() { @failed } else { @fresh }
  due = queue.peek()?.due else return :wait(forever)
  if due > now { return :wait(due - now) }
  job = queue.pop(comes_before) else panic("there's a job at the front")
  @in_progress.push(job)
  :start(job)
}

// Takes back a job whose parcel has been delivered or written off.
pub fn Schedule.finish(edit self, job: Job) {
  claim @finished == old @finished + [job.parcel] and @added == old @added
  claim @queued() == old @queued()

  take_back(edit @in_progress, job)
  @finished = proof_only(@finished + [job.parcel])
  changed.wake_all()
}

// Queues a job that has failed, and returns how long it will pause.
pub fn Schedule.back_off(edit self, job: Job, now: MonotonicTime) -> Duration {
  // It's the very same parcel that's tried again, and the other jobs stay.
  claim is_permutation(
    @queued(),
    old @queued() + [
      Job {
        parcel: job.parcel,
        due: now + result,
        pause: result,
        failures: job.failures + 1,
        is_retry: true,
      },
    ],
  )
  claim @added == old @added and @finished == old @finished
  claim result > job.pause or result == @pauses.longest
  claim result > 0s

  pause = next_pause(job.pause, @pauses)
  take_back(edit @in_progress, job)
  @failed.push(
    Job { ..job, due: now + pause, pause, failures: job.failures + 1, is_retry: true },
    comes_before,
  )
  changed.wake_all()
  pause
}

// Queues a job that couldn't be tried just now. That's no failure.
pub fn Schedule.postpone(edit self, job: Job, due: MonotonicTime) {
  require @in_progress.size <= @couriers
  claim is_permutation(@queued(), old @queued() + [Job { ..job, due }])
  claim @added == old @added and @finished == old @finished

  take_back(edit @in_progress, job)
  edit queue = if job.is_retry { @failed } else { @fresh }
  queue.push(Job { ..job, due }, comes_before)
  changed.wake_all()
}

// Takes back a job whose parcel is set aside, and hands it out no more.
pub fn Schedule.set_aside(edit self, job: Job) {
  claim @aside == old @aside + [job] and @queued() == old @queued()
  claim @added == old @added and @finished == old @finished

  take_back(edit @in_progress, job)
  @aside.push(job)
  changed.wake_all()
}

// Does what the `retry` command asks: makes those of these parcels that are pausing or set aside
// due now, with their pauses and counts started afresh. They're retries, or one order could fill
// every job with commands that hang.
pub fn Schedule.put_back(edit self, numbers: Set<Int>, now: MonotonicTime) {
  claim every job in old @failed.items() + old @aside {
    if numbers.has(job.parcel.number) {
      @failed.items().has(Job { parcel: job.parcel, due: now, is_retry: true })
    }
  }

  // The other jobs stay as they were.
  claim every job in old @failed.items() {
    numbers.has(job.parcel.number) or @failed.items().has(job)
  }

  claim @aside == (old @aside).filter(job => not numbers.has(job.parcel.number))
  claim identical(self, Schedule { ..old self, failed: @failed, aside: @aside })

  pausing = @failed.unordered().filter(job => numbers.has(job.parcel.number))
  chosen = @aside.filter(job => numbers.has(job.parcel.number))
  prove every parcel: Parcel {
    splits(parcel, @failed.items(), numbers) and splits(parcel, @aside, numbers)
  } by {
    filters_split(parcel, @failed.items(), numbers)
    filters_split(parcel, @aside, numbers)
  }

  @failed.retain(job => not numbers.has(job.parcel.number), comes_before)
  @aside.retain(job => not numbers.has(job.parcel.number))
  queue_again(edit @failed, pausing + chosen, now)
  changed.wake_all()
}

spec fn splits(parcel: Parcel, jobs: [Job], numbers: Set<Int>) -> Bool {
  jobs_for(parcel, jobs)
    == jobs_for(parcel, jobs.filter(job => numbers.has(job.parcel.number)))
      + jobs_for(parcel, jobs.filter(job => not numbers.has(job.parcel.number)))
}

proof fn filters_split(parcel: Parcel, jobs: [Job], numbers: Set<Int>) {
  claim splits(parcel, jobs, numbers)

  if jobs.size > 0 { filters_split(parcel, jobs[..jobs.size - 1], numbers) }
}

fn due_again(job: Job, now: MonotonicTime) -> Job {
  Job { parcel: job.parcel, due: now, is_retry: true }
}

fn queue_again(edit queue: Heap<Job>, jobs: [Job], now: MonotonicTime) {
  proved require is_heap(queue.items(), comes_before)
  claim is_heap(queue.items(), comes_before)
  claim every parcel: Parcel {
    jobs_for(parcel, queue.items()) == jobs_for(parcel, old queue.items()) + jobs_for(parcel, jobs)
  }

  claim every job in old queue.items() { queue.items().has(job) }
  claim every job in jobs { queue.items().has(due_again(job, now)) }
  claim every job in queue.items() { job.is_retry or (old queue.items()).has(job) }

  for at, job in jobs {
    invariant every done in jobs[..at] { queue.items().has(due_again(done, now)) }

    queue.push(due_again(job, now), comes_before)
  }
}

pub fn Schedule.is_in_progress(self, number: Int) -> Bool {
  @in_progress.any(job => job.parcel.number == number)
}

pub fn Schedule.has_set_aside(self) -> Bool { not @aside.is_empty() }

fn take_back(edit in_progress: List<Job>, job: Job) {
  at = in_progress.find_where(given => given.parcel == job.parcel)
  in_progress.remove(at else panic("the job was handed out"))
}
