// Shares out the files that the process may have open. If the couriers could take them all, slow
// commands would leave none for the input and the journal, and the run would have to end.
import io
import ./layout
import ./spool { Spool }

// A try holds ten: the parcel's file and locks, and the pipe and the handles that go with its
// child.
const files_per_job = 10

// For the open parcel, the journal, a file that's being saved, a child that's being started, and
// the runtime.
const files_for_the_rest = 20

// Returns how many of the `wanted` jobs can run at once, which may be none.
pub fn jobs_that_fit(spool: Spool, wanted: Size) -> Size {
  free = count_free(spool, files_for_the_rest + wanted * files_per_job)
  max(free - files_for_the_rest, 0) / files_per_job
}

// Opens files to find out, since the limit doesn't say how many the process has inherited.
fn count_free(spool: Spool, enough: Size) -> Size {
  var held = List<io.File>()
  while held.size < enough {
    held.push(spool.top.open(layout.journal) catch io.Error { reason: :too_many, .. } { break })
  }

  held.size
}
