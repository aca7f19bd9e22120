import cli
import io
import ./manifest
import ./spool { Spool }

// Divides a stream of lines into numbered parcels, and pipes each one to a command.
type Parcels =
  | manifest(spool: cli.File, Manifest)  // list the parcels, and how far delivery is complete

data Manifest {
  waiting: Bool,  // leave out the parcels that have been delivered
}

Parcels is cli.Cli

fn main() -> u8 {
  command = cli.read<Parcels>("parcels") catch e { return cli.report(e) }
  match command {
    :manifest(folder, options) => manifest.print(Spool.at(folder.path()), options.waiting) catch e {
      return io.report(1, "parcels: {e}")
    }
  }

  0
}
