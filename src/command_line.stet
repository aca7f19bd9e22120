// The commands and their options. The comments on those are the text of `--help`.
import cli
import settings
import system
import ./aside { ExitCode, Policy }
import ./attempt { Recipient }
import ./intake { Limits }
import ./ledger { Positive }
import ./schedule { Pauses }

// Divides a stream of lines into numbered parcels, and pipes each one to a command.
pub type Parcels =
  // read standard input into parcels, and deliver them; put -- before PROGRAM
  | run(spool: cli.File, program: cli.Setting, arguments: List<Text>, Run)
  // list the parcels, and how far delivery is complete
  | manifest(spool: cli.File, Manifest)
  // print the bytes of a parcel that's waiting or set aside
  | show(spool: cli.File, number: Int)
  // make a parcel that's waiting or set aside due now
  | retry(spool: cli.File, number: Int?, Retry)
  // give up a parcel that's waiting or set aside, for good, and remove its files
  | write_off(spool: cli.File, number: Int, WriteOff)

pub data Run {
  size: ByteCount = ByteCount { bytes: 8 << 20 },  // close a parcel at this size, such as 64K
  age: Period = 1m,  // close a parcel this long after its first record
  jobs: JobCount = 4,  // how many parcels to deliver at once
  timeout: Period = 10m,  // stop a command that has run for this long
  pause: Period = 1s,  // the pause after a first failure, which doubles each time
  max_pause: Period = 5m,  // the longest pause
  allow_leftovers: Bool,  // kill the processes that a command leaves, but don't fail its try
  // set a parcel aside if its command exits with one of these, as in 65,66
  set_aside_on: ExitCodes?,
  max_tries: Positive?,  // set a parcel aside once this many of its tries have failed in this run
  header: cli.AnyText?,  // begin each parcel with this line, which is no record
}
  where pause <= max_pause, "--pause is longer than --max-pause",
    header is not some(given) or is_header(given.text()),
    "--header can't be empty or have a newline"

pub data Manifest {
  waiting: Bool,  // leave out the parcels that have been delivered
}

pub data Retry {
  all: Bool,  // retry every such parcel, in place of NUMBER
}

pub data WriteOff {
  reason: cli.AnyText,  // why, for the manifest
} where is_reason(reason.text()), "--reason has to be 1 to 200 bytes, with no control characters"

pub Parcels is cli.Cli

pub Run is cli.Cli {
  size as "--size BYTES", set_aside_on as "--set-aside-on CODES", header as "--header TEXT"
}

fn is_reason(text: Str) -> Bool {
  1 <= system.raw_name_bytes(text).size <= 200
    and not text.char_list().any(char => Int(char) is 0..=0x1f | 0x7f..=0x9f)
}

fn is_header(text: Str) -> Bool { not text.is_empty() and not text.has('\n') }

pub fn Run.header_line(self) -> List<u8> {
  if @header is some(given) { concat([system.raw_name_bytes(given.text()), "\n"]) } else { [] }
}

pub fn Run.limits(self) -> Limits { Limits { max_bytes: @size.bytes, max_age: @age } }

pub fn Run.pauses(self) -> Pauses { Pauses { first: @pause, longest: @max_pause } }

pub fn Run.policy(self) -> Policy {
  Policy { codes: @set_aside_on?.codes else [], max_tries: @max_tries }
}

pub fn Run.recipient(self, command: Command) -> Recipient {
  Recipient { command, timeout: @timeout, allows_leftovers: @allow_leftovers }
}

pub type Period = Duration where it > 0s, "has to be longer than 0s"

pub type JobCount = Int where 1 <= it <= 256

pub type ByteCount { bytes: Positive }

pub ByteCount is Shown {
  fn text(self) -> Text { "{@bytes}" }
}

pub ByteCount is FromText {
  misfit = "has to be a size of at least one byte, such as 4096, 64K or 8M"

  fn read(text: Str) -> ByteCount? {
    ByteCount { bytes: try Positive.of(try settings.SizeBase.binary.parse_size(text)) }
  }
}

pub type ExitCodes { codes: List<ExitCode> }

pub ExitCodes is Shown {
  fn text(self) -> Text { @codes.map(code => "{code}").join(",") }
}

pub ExitCodes is FromText {
  misfit = "has to be exit codes from 1 to 255, with commas between them"

  fn read(text: Str) -> ExitCodes? {
    var codes = List<ExitCode>()
    for digits in text.split(',') { codes.push(try ExitCode.of(try digits.parse_digits(10))) }
    ExitCodes { codes }
  }
}
