import cli
import exec
import io
import system
import tasks
import ./aside
import ./attempt
import ./command_line { Parcels, Run }
import ./courier
import ./failure_note
import ./headers
import ./intake
import ./journal
import ./kept_part
import ./ledger { Ledger }
import ./manifest
import ./messages { Messages, Outlet }
import ./open_files
import ./open_parcel { OpenParcel }
import ./operator
import ./reading
import ./recovery
import ./requests
import ./room
import ./schedule { Jobs, Schedule }
import ./spares
import ./spool { Moved, Spool }
import ./stopping
import ./turns
import ./watcher
import ./write_offs

// Nothing else changes the spool. The delivery command is outside every proof.
claim never uses files except [
  files.read,
  Spool.open,
  Spool.open_or_create,
  Spool.lock,
  Spool.remove,
  Spool.remove_request,
  Spool.remove_reserve,
  Spool.remove_unfinished,
  journal.recover,
  journal.append,
  room.restore_reserve,
  failure_note.save,
  aside.save,
  requests.send,
  requests.collect,
  spares.create,
  turns.lock_byte,
  write_offs.record,
  io.Folder.sync,
  kept_part.save,
  headers.save,
  OpenParcel.create,
  OpenParcel.add,
  OpenParcel.sync,
  OpenParcel.seal,
  open_parcel.salvage,
  exec.start,
]

claim never uses Fs.remove except [
  io.Folder.save,
  io.Folder.save_with,
  Spool.remove,
  Spool.remove_request,
  Spool.remove_reserve,
  Spool.remove_unfinished,
]

// Each of these has a claim on when it makes the call, and for which parcel.
claim never uses Spool.remove except [
  courier.try_job,
  headers.save,
  intake.Intake.record,
  open_parcel.salvage,
  operator.give_up,
  recovery.open_ledger,
]

claim never uses journal.append except [courier.try_job, intake.Intake.record]
claim never uses OpenParcel.create except [intake.Intake.store]
claim never uses OpenParcel.add except [intake.Intake.store]
claim never uses open_parcel.salvage except [intake.Intake.close_salvaged]
claim never uses kept_part.save except [intake.Intake.keep_part]
claim never uses headers.save except [intake.Intake.store, intake.Intake.close_salvaged]
claim never uses aside.save except [courier.try_job]
claim never uses spares.save except [aside.save, write_offs.record]
claim never uses requests.send except [operator.retry]
claim never uses Jobs.finish except [courier.take_job]
claim never uses attempt.deliver except [courier.take_job]
claim never uses write_offs.record except [operator.give_up]
claim never uses operator.give_up except [operator.write_off]

// This checks the journal against the spool's files, and nothing else reads it.
claim never uses journal.replay except [reading.read_ledger]
claim never uses journal.recover except [reading.for_run]

fn schedule_backlog(ledger: Ledger) {
  // Every parcel that an earlier run left waiting is scheduled, just as it was journaled.
  claim Jobs.add.calls.map(call => call.args.parcel) == ledger.waiting.values()

  now = Clock.monotonic()
  for parcel in ledger.waiting.values() { Jobs.add(parcel, now) }
}

// Opens the spool for a run, and returns the exit code.
fn run(path: Path, command: Command, options: Run) -> u8 {
  // A run never writes a parcel off, nor puts one back.
  claim never uses write_offs.record
  claim never uses requests.send

  // A mistyped command is refused before any input is taken.
  exec.check_exists(command) catch e { return io.report(2, "parcels: can't run the command: {e}") }

  spool = Spool.open_or_create(path)
  run_on(spool, command, options) catch io.Error(failure) {
    // Any file operation can fail once the folder has been removed, so that's reported in its
    // place. If there's no telling, the first failure stands.
    has_moved = spool.has_moved() catch _ { false }
    if has_moved { fail Moved {} }
    fail failure
  }
}

// Does the run's work on a spool that `run` has opened: locks it, recovers what the last run left,
// and then takes input and delivers parcels side by side.
fn run_on(spool: Spool, command: Command, options: Run) -> u8 {
  // A run carries on from the journal: with its numbers, and with the parcels that it has waiting.
  claim before intake.run(_, _, _, numbering) {
    any recovery.open_ledger(_) returned found {
      identical(numbering, found.numbering)
        and any schedule_backlog(backlog) returned _ { identical(backlog, found) }
    }
  }

  // The schedule keeps a job for first tries, so it has to know how many there really are.
  claim before Schedule.new(_, couriers) {
    any open_files.jobs_that_fit(_, _) returned fit { couriers == fit }
  }

  _lock = spool.lock() else return io.report(1, "parcels: another run is using this spool")
  ledger = recovery.open_ledger(spool)
  jobs = open_files.jobs_that_fit(spool, options.jobs)
  if jobs == 0 {
    return io.report(1, "parcels: the limit on open files is too low to deliver a parcel")
  }

  if jobs < options.jobs {
    Log.line(
      "parcels: the limit on open files leaves room for only {jobs} of the {options.jobs} jobs"
    )
  }

  (recipient, policy) = (options.recipient(command), options.policy())
  with Jobs = Schedule.new(options.pauses(), jobs) {
    schedule_backlog(ledger)

    stopping.until_stopped(stop => {
      _ = tasks.all(
        () => intake.run(spool, options.limits(), options.header_line(), ledger.numbering),
        () => tasks.each_index(jobs, _ => courier.run(spool, recipient, policy, stop)),
        () => watcher.run(spool),
      )
    })

    if Jobs.has_set_aside() { 3 } else { 0 }
  }
}

fn perform(command: Parcels) -> u8 {
  match command {
    :run(folder, program, arguments, options) => {
      delivery = exec.any_program(program.setting(), arguments)
      with Messages = Outlet.open(), Log = messages.Unblocked {} {
        messages.beside(() => run(folder.path(), delivery, options) catch e {
          io.report(1, "parcels: {e}")
        })
      }
    }
    :manifest(folder, options) => {
      manifest.print(Spool.open(folder.path()), options.waiting)
      0
    }
    :show(folder, number) => {
      operator.show(Spool.open(folder.path()), number)
      0
    }
    :retry(folder, number, options) => {
      if options.all == (number is not none) {
        return cli.report(cli.invalid("parcels", "retry needs either a NUMBER or --all"))
      }

      operator.retry(Spool.open(folder.path()), number)
      0
    }
    :write_off(folder, number, options) => {
      operator.write_off(
        Spool.open(folder.path()),
        number,
        system.raw_name_bytes(options.reason.text()),
      )
      0
    }
  }
}

fn main() -> u8 {
  command = cli.read<Parcels>("parcels") catch e { return cli.report(e) }
  perform(command) catch e { io.report(1, "parcels: {e}") }
}
