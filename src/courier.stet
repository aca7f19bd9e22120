// A courier delivers one parcel at a time. Several share one schedule.
import io
import tasks
import ./aside { Policy, Setback }
import ./attempt { Recipient, Undelivered }
import ./failure_note
import ./journal
import ./requests
import ./schedule { Job, Jobs }
import ./spares
import ./spool { Spool }
import ./stopping { Stop }
import ./turns { Turn }
import ./write_offs

// How soon to come back to a parcel that another process has. Waiting for it would take up a job.
const busy_interval = 100ms

// Returns once the input has ended and no parcel is left to try, or when it's canceled.
pub fn run(spool: Spool, recipient: Recipient, policy: Policy, stop: Stop) {
  claim if succeeds { Jobs.next returned :all_done or Stop.has_come returned true }

  // Each job that the schedule hands out is taken up.
  claim after Jobs.next(_) returned :start(given) { take_job(job: given) called }

  while not stop.has_come() {
    match Jobs.next(Clock.monotonic()) {
      :start(job) => {
        take_job(spool, recipient, policy, stop, job)

        // A long backlog may have no parcel that needs a try.
        if not stop.has_come() { _ = tasks.yield_now() }
      }
      :wait(time) => _ = schedule.changed.wait(time)
      :all_done => return
    }
  }
}

// The spool has the last word on whether a parcel is tried.
fn take_job(spool: Spool, recipient: Recipient, policy: Policy, stop: Stop, job: Job) {
  claim before attempt.deliver(_, _, parcel, _) {
    parcel == job.parcel
      and write_offs.has(number: parcel.number) returned false
      and aside.has(number: parcel.number) returned false
      and turns.begin_try(number: parcel.number) returned some(_)
  }

  // It looks only once it has the turn, which keeps a write-off out.
  claim before write_offs.has(_, number) { Turn.of(number: number) returned some(_) }

  // A parcel leaves the schedule only when it's written off or its delivery has been journaled.
  claim before Jobs.finish(finished) {
    finished.parcel == job.parcel
      and (write_offs.has(number: job.parcel.number) returned true
        or journal.append(entry: :delivered(job.parcel.number)) returned _)
  }

  // It's tried unless it's written off or set aside, or another process has it.
  claim if succeeds {
    (any try_job(_, _, _, _, tried, _) returned _ { tried == job or tried == job.afresh() })
      or (write_offs.has returned true and Jobs.finish(job: job) called)
      or (aside.has returned true and Jobs.set_aside(job: job) called)
      or ((Turn.of returned none or turns.begin_try returned none)
        and Jobs.postpone(job: job) called)
  }

  // Only a request starts its pauses and its count afresh.
  claim before try_job(_, _, _, _, tried, _) { tried == job or requests.collect returned true }

  number = job.parcel.number
  _turn = Turn.of(spool, number) else return postpone(job)
  if write_offs.has(spool, number) { return Jobs.finish(job) }
  if aside.has(spool, number) { return Jobs.set_aside(job) }
  spool.check_in_place()
  held = turns.begin_try(spool, number) else return postpone(job)
  is_requested = requests.collect(spool, number)
  try_job(spool, recipient, policy, stop, if is_requested { job.afresh() } else { job }, held)
}

fn postpone(job: Job) { Jobs.postpone(job, Clock.monotonic() + busy_interval) }

// Makes a try, and acts on its outcome.
fn try_job(
  spool: Spool,
  recipient: Recipient,
  policy: Policy,
  stop: Stop,
  job: Job,
  take held: io.File,
) {
  // A delivery is recorded only once it has happened, and until then the parcel stays on disk.
  claim before journal.append(_, entry) {
    entry == :delivered(job.parcel.number) and attempt.deliver(parcel: job.parcel) returned _
  }

  claim before Spool.remove(_, removed, part, _) {
    removed == job.parcel.number and (part is :failure | :spare or journal.append returned _)
  }

  // A parcel that wasn't delivered goes back in the schedule, and only a delivered one leaves it.
  claim if succeeds {
    Jobs.finish(job: job) called
      or Jobs.back_off(job: job) called
      or Jobs.set_aside(job: job) called
  }

  claim before Jobs.finish(finished) { finished == job and journal.append returned _ }

  // A failed try is followed by another unless the policy says otherwise, and that has been saved.
  claim before Jobs.back_off(_, _) { Policy.sets_aside(failures: job.failures) returned false }
  claim before aside.save(_, saved, _) {
    saved == job.parcel.number and Policy.sets_aside(failures: job.failures) returned true
  }

  claim before Jobs.set_aside(_) { aside.save returned _ }

  attempt.deliver(spool, recipient, job.parcel, held) catch cause {
    return handle_failure(spool, policy, stop, job, cause)
  }

  record_delivery(spool, job)
}

fn record_delivery(spool: Spool, job: Job) {
  number = job.parcel.number
  tasks.uncanceled(forever, () => {
    journal.append(spool, :delivered(number))
    spool.remove(number, :records)
    spool.remove(number, :header)
    spares.remove(spool, number)
  })

  Jobs.finish(job)
}

fn handle_failure(spool: Spool, policy: Policy, stop: Stop, job: Job, cause: Undelivered) {
  // The outcome stands, whatever was asked meanwhile. This comes before anyone can see it.
  _ = requests.collect(spool, job.parcel.number)

  if policy.sets_aside(setback_of(cause, stop.has_come()), job.failures) {
    set_aside(spool, job, cause)
  } else {
    back_off(spool, stop, job, cause)
  }
}

fn set_aside(spool: Spool, job: Job, cause: Undelivered) {
  tasks.uncanceled(forever, () => aside.save(spool, job.parcel.number, "{cause}"))
  Jobs.set_aside(job)
  Log.line("parcels: parcel {job.parcel.number} set aside: {cause}")
}

fn back_off(spool: Spool, stop: Stop, job: Job, cause: Undelivered) {
  failure_note.save(spool, job.parcel.number, "{cause}")
  pause = Jobs.back_off(job, Clock.monotonic())
  plan: LogLine = if stop.has_come() { "the next run" } else { "{pause}" }
  Log.line("parcels: parcel {job.parcel.number} failed: {cause}; trying again in {plan}")
}

// A service manager may send its stopping signal to the commands as well as to the run.
table setback_of(cause: Undelivered, is_stopping: Bool) -> Setback {
  :exited(code)                       | _             => :exited(code)
  :interrupted or :killed(1 | 2 | 15) | true          => :cut_short
  :unreadable(io.Error { reason: :canceled, .. }) | _ => :cut_short
  _                                   | _             => :other
}
