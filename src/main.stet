import cli
import exec
import io
import settings
import system
import tasks
import ./aside { ExitCode, Policy }
import ./attempt { Recipient }
import ./courier
import ./failure_note
import ./headers
import ./intake
import ./journal
import ./kept_part
import ./ledger { Ledger, Positive }
import ./manifest
import ./messages { Messages, Outlet }
import ./open_files
import ./open_parcel { OpenParcel }
import ./operator
import ./reading
import ./recovery
import ./requests
import ./room
import ./schedule { Jobs, Pauses, Schedule }
import ./spares
import ./spool { Spool }
import ./stopping
import ./turns
import ./watcher
import ./write_offs

// Nothing else changes the spool. The delivery command is outside every proof.
claim never uses files except [
  files.read,
  Spool.open,
  Spool.open_or_create,
  Spool.lock,
  Spool.remove,
  Spool.remove_request,
  Spool.remove_reserve,
  Spool.remove_unfinished,
  journal.recover,
  journal.append,
  room.restore_reserve,
  failure_note.save,
  aside.save,
  requests.send,
  requests.collect,
  spares.create,
  turns.lock_byte,
  write_offs.record,
  io.Folder.sync,
  kept_part.save,
  headers.save,
  OpenParcel.create,
  OpenParcel.add,
  OpenParcel.sync,
  OpenParcel.seal,
  open_parcel.salvage,
  exec.start,
]

claim never uses Fs.remove except [
  io.Folder.save,
  io.Folder.save_with,
  Spool.remove,
  Spool.remove_request,
  Spool.remove_reserve,
  Spool.remove_unfinished,
]

// Each of these has a claim on when it makes the call, and for which parcel.
claim never uses Spool.remove except [
  courier.try_job,
  headers.save,
  intake.Intake.record,
  open_parcel.salvage,
  operator.give_up,
  recovery.open_ledger,
]

claim never uses journal.append except [courier.try_job, intake.Intake.record]
claim never uses OpenParcel.create except [intake.Intake.store]
claim never uses OpenParcel.add except [intake.Intake.store]
claim never uses open_parcel.salvage except [intake.Intake.close_salvaged]
claim never uses kept_part.save except [intake.Intake.keep_part]
claim never uses headers.save except [intake.Intake.store, intake.Intake.close_salvaged]
claim never uses aside.save except [courier.try_job]
claim never uses spares.save except [aside.save, write_offs.record]
claim never uses requests.send except [operator.retry]
claim never uses Jobs.finish except [courier.take_job]
claim never uses attempt.deliver except [courier.take_job]
claim never uses write_offs.record except [operator.give_up]
claim never uses operator.give_up except [operator.write_off]

// This checks the journal against the spool's files, and nothing else reads it.
claim never uses journal.replay except [reading.read_ledger]
claim never uses journal.recover except [reading.for_run]

// Divides a stream of lines into numbered parcels, and pipes each one to a command.
type Parcels =
  // read standard input into parcels, and deliver them; put -- before PROGRAM
  | run(spool: cli.File, program: cli.Setting, arguments: List<Text>, Run)
  // list the parcels, and how far delivery is complete
  | manifest(spool: cli.File, Manifest)
  // print the bytes of a parcel that's waiting or set aside
  | show(spool: cli.File, number: Int)
  // make a parcel that's waiting or set aside due now
  | retry(spool: cli.File, number: Int?, Retry)
  // give up a parcel that's waiting or set aside, for good, and remove its files
  | write_off(spool: cli.File, number: Int, WriteOff)

data Run {
  size: ByteCount = ByteCount { bytes: 8 << 20 },  // close a parcel at this size, such as 64K
  age: Period = 1m,  // close a parcel this long after its first record
  jobs: JobCount = 4,  // how many parcels to deliver at once
  timeout: Period = 10m,  // stop a command that has run for this long
  pause: Period = 1s,  // the pause after a first failure, which doubles each time
  max_pause: Period = 5m,  // the longest pause
  allow_leftovers: Bool,  // kill the processes that a command leaves, but don't fail its try
  // set a parcel aside if its command exits with one of these, as in 65,66
  set_aside_on: ExitCodes?,
  max_tries: Positive?,  // set a parcel aside once this many of its tries have failed in this run
  header: cli.AnyText?,  // begin each parcel with this line, which is no record
}
  where pause <= max_pause, "--pause is longer than --max-pause",
    header is not some(given) or is_header(given.text()),
    "--header can't be empty or have a newline"

data Manifest {
  waiting: Bool,  // leave out the parcels that have been delivered
}

data Retry {
  all: Bool,  // retry every such parcel, in place of NUMBER
}

data WriteOff {
  reason: cli.AnyText,  // why, for the manifest
} where is_reason(reason.text()), "--reason has to be 1 to 200 bytes, with no control characters"

Parcels is cli.Cli

Run is cli.Cli {
  size as "--size BYTES", set_aside_on as "--set-aside-on CODES", header as "--header TEXT"
}

fn is_reason(text: Str) -> Bool {
  1 <= system.raw_name_bytes(text).size <= 200
    and not text.char_list().any(char => Int(char) is 0..=0x1f | 0x7f..=0x9f)
}

fn is_header(text: Str) -> Bool { not text.is_empty() and not text.has('\n') }

fn header_line(option: cli.AnyText?) -> List<u8> {
  if option is some(given) { concat([system.raw_name_bytes(given.text()), "\n"]) } else { [] }
}

type Period = Duration where it > 0s, "has to be longer than 0s"

type JobCount = Int where 1 <= it <= 256

type ByteCount { bytes: Positive }

ByteCount is Shown {
  fn text(self) -> Text { "{@bytes}" }
}

ByteCount is FromText {
  misfit = "has to be a size of at least one byte, such as 4096, 64K or 8M"

  fn read(text: Str) -> ByteCount? {
    ByteCount { bytes: try Positive.of(try settings.SizeBase.binary.parse_size(text)) }
  }
}

type ExitCodes { codes: List<ExitCode> }

ExitCodes is Shown {
  fn text(self) -> Text { @codes.map(code => "{code}").join(",") }
}

ExitCodes is FromText {
  misfit = "has to be exit codes from 1 to 255, with commas between them"

  fn read(text: Str) -> ExitCodes? {
    var codes = List<ExitCode>()
    for digits in text.split(',') { codes.push(try ExitCode.of(try digits.parse_digits(10))) }
    ExitCodes { codes }
  }
}

fn schedule_backlog(ledger: Ledger) {
  // Every parcel that an earlier run left waiting is scheduled, just as it was journaled.
  claim Jobs.add.calls.map(call => call.args.parcel) == ledger.waiting.values()

  now = Clock.monotonic()
  for parcel in ledger.waiting.values() { Jobs.add(parcel, now) }
}

fn run(path: Path, command: Command, options: Run) -> u8 {
  // A run never writes a parcel off, nor puts one back.
  claim never uses write_offs.record
  claim never uses requests.send

  // A mistyped command is refused before any input is taken.
  exec.check_exists(command) catch e { return io.report(2, "parcels: can't run the command: {e}") }

  spool = Spool.open_or_create(path)
  run_on(spool, command, options) catch io.Error(failure) {
    // If the folder has been removed, that's what went wrong.
    spool.check_in_place() catch io.Error(_) {}
    fail failure
  }
}

fn run_on(spool: Spool, command: Command, options: Run) -> u8 {
  // A run carries on from the journal: with its numbers, and with the parcels that it has waiting.
  claim before intake.run(_, _, _, numbering) {
    any recovery.open_ledger(_) returned found {
      identical(numbering, found.numbering)
        and any schedule_backlog(backlog) returned _ { identical(backlog, found) }
    }
  }

  // The schedule keeps a job for first tries, so it has to know how many there really are.
  claim before Schedule.new(_, couriers) {
    any open_files.jobs_that_fit(_, _) returned fit { couriers == fit }
  }

  _lock = spool.lock() else return io.report(1, "parcels: another run is using this spool")
  ledger = recovery.open_ledger(spool)
  jobs = open_files.jobs_that_fit(spool, options.jobs)
  if jobs == 0 {
    return io.report(1, "parcels: the limit on open files is too low to deliver a parcel")
  }

  if jobs < options.jobs {
    Log.line(
      "parcels: the limit on open files leaves room for only {jobs} of the {options.jobs} jobs"
    )
  }

  limits = intake.Limits { max_bytes: options.size.bytes, max_age: options.age }
  recipient = Recipient {
    command,
    timeout: options.timeout,
    allows_leftovers: options.allow_leftovers,
  }

  policy = Policy { codes: options.set_aside_on?.codes else [], max_tries: options.max_tries }

  with Jobs = Schedule.new(Pauses { first: options.pause, longest: options.max_pause }, jobs) {
    schedule_backlog(ledger)

    stopping.until_stopped(stop => {
      _ = tasks.all(
        () => intake.run(spool, limits, header_line(options.header), ledger.numbering),
        () => tasks.each_index(jobs, _ => courier.run(spool, recipient, policy, stop)),
        () => watcher.run(spool),
      )
    })

    if Jobs.has_set_aside() { 3 } else { 0 }
  }
}

fn perform(command: Parcels) -> u8 {
  match command {
    :run(folder, program, arguments, options) => {
      delivery = exec.any_program(program.setting(), arguments)
      with Messages = Outlet.open(), Log = messages.Unblocked {} {
        messages.beside(() => run(folder.path(), delivery, options) catch e {
          io.report(1, "parcels: {e}")
        })
      }
    }
    :manifest(folder, options) => {
      manifest.print(Spool.open(folder.path()), options.waiting)
      0
    }
    :show(folder, number) => {
      operator.show(Spool.open(folder.path()), number)
      0
    }
    :retry(folder, number, options) => {
      if options.all == (number is not none) {
        return cli.report(cli.invalid("parcels", "retry needs either a NUMBER or --all"))
      }

      operator.retry(Spool.open(folder.path()), number)
      0
    }
    :write_off(folder, number, options) => {
      operator.write_off(
        Spool.open(folder.path()),
        number,
        system.raw_name_bytes(options.reason.text()),
      )
      0
    }
  }
}

fn main() -> u8 {
  command = cli.read<Parcels>("parcels") catch e { return cli.report(e) }
  perform(command) catch e { io.report(1, "parcels: {e}") }
}
