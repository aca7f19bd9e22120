// A courier delivers one parcel at a time. Several share one schedule.
import io
import tasks
import ./attempt { Recipient }
import ./journal
import ./room
import ./schedule { Job, Jobs }
import ./spool { Spool }

// Returns once the input has ended and every parcel is delivered, or when it's canceled.
pub fn run(spool: Spool, recipient: Recipient) {
  claim if succeeds {
    Jobs.next returned :all_delivered or is_stopping returned true
  }

  // Each job that the schedule hands out is tried.
  claim after Jobs.next(_) returned :start(given) { try_job(job: given) called }

  while not is_stopping() {
    match Jobs.next(Clock.monotonic()) {
      :start(job) => try_job(spool, recipient, job)
      :wait(time) => _ = schedule.changed.wait(time)
      :all_delivered => return
    }
  }
}

// A claim can name this, though not the call that it makes.
fn is_stopping() -> Bool { tasks.is_canceled() }

fn try_job(spool: Spool, recipient: Recipient, job: Job) {
  // A delivery is recorded only once it has happened, and until then the parcel stays on disk.
  claim before journal.append(_, entry) {
    entry == :delivered(job.parcel.number) and attempt.deliver(parcel: job.parcel) returned _
  }

  claim before Spool.remove(_, removed, _, _) {
    removed == job.parcel.number and journal.append returned _
  }

  // A parcel that wasn't delivered goes back in the schedule, and only a delivered one leaves it.
  claim if succeeds { Jobs.finish(job: job) called or Jobs.retry(job: job) called }
  claim before Jobs.finish(finished) { finished == job and journal.append returned _ }

  number = job.parcel.number
  path = spool.file(number, :records)

  attempt.deliver(recipient, job.parcel, io.open(path)) catch e {
    note_failure(spool, number, "{e}")
    pause = Jobs.retry(job, Clock.monotonic())
    plan: LogLine = if tasks.is_canceled() { "the next run" } else { "{pause}" }
    Log.line("parcels: parcel {number} failed: {e}; trying again in {plan}")
    return
  }

  tasks.uncanceled(forever, () => {
    journal.append(spool, :delivered(number))
    spool.remove(number, :records)
    spool.remove(number, :failure)
  })

  Jobs.finish(job)
}

// Delivery doesn't depend on this note, so it goes on even if the disk has no room for it.
fn note_failure(spool: Spool, number: Int, reason: Str) {
  // It writes only the note, and never in the room that's kept for the journal.
  claim before io.save(path, _, _) {
    identical(path, spool.reserve())
      or (identical(path, spool.file(number, :failure)) and room.restore_reserve returned _)
  }

  note = "{Clock.now().round_down(1ms)}: {reason}"
  tasks.uncanceled(forever, () => {
    room.restore_reserve(spool)
    io.save(spool.file(number, :failure), note, durable: false)
  }) catch e {
    Log.line("parcels: the manifest won't show this failure: {e}")
  }
}
