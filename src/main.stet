import cli
import io
import settings
import ./intake
import ./ledger { Positive }
import ./manifest
import ./recovery
import ./spool { Spool }

// Divides a stream of lines into numbered parcels, and pipes each one to a command.
type Parcels =
  | run(spool: cli.File, Run)            // read standard input into parcels
  | manifest(spool: cli.File, Manifest)  // list the parcels, and how far delivery is complete

data Run {
  size: ByteCount = ByteCount { bytes: 8 << 20 },  // close a parcel at this size, such as 64K
  age: Period = 1m,  // close a parcel this long after its first record
}

data Manifest {
  waiting: Bool,  // leave out the parcels that have been delivered
}

Parcels is cli.Cli
Run is cli.Cli { size as "--size BYTES" }

type Period = Duration where it > 0s, "has to be longer than 0s"

type ByteCount { bytes: Positive }

ByteCount is Shown {
  fn text(self) -> Text { "{@bytes}" }
}

ByteCount is FromText {
  misfit = "has to be a size of at least one byte, such as 4096, 64K or 8M"

  fn read(text: Str) -> ByteCount? {
    ByteCount { bytes: try Positive.of(try settings.SizeBase.binary.parse_size(text)) }
  }
}

fn run(spool: Spool, options: Run) -> u8 {
  _lock = spool.lock() else return io.report(1, "parcels: another run is using this spool")
  ledger = recovery.open_ledger(spool)
  limits = intake.Limits { max_bytes: options.size.bytes, max_age: options.age }
  intake.run(spool, limits, ledger.numbering)
  0
}

fn perform(command: Parcels) -> u8 {
  match command {
    :run(folder, options) => run(Spool.at(folder.path()), options)
    :manifest(folder, options) => {
      manifest.print(Spool.at(folder.path()), options.waiting)
      0
    }
  }
}

fn main() -> u8 {
  command = cli.read<Parcels>("parcels") catch e { return cli.report(e) }
  perform(command) catch e { io.report(1, "parcels: {e}") }
}
