// A parcel is set aside for as long as it has an `aside` file, which holds the cause. A write-off
// that was cut short may have added its reason (see `spares.separator`), so read it with `causes`.
import ./layout { Part }
import ./ledger { Positive }
import ./room
import ./spares
import ./spool { Spool }

pub type ExitCode = Int where 1 <= it <= 255

// When a run stops trying a parcel.
pub data Policy { codes: List<ExitCode>, max_tries: Positive? }

// How a try failed, as far as the policy cares.
pub type Setback = exited(Int) | cut_short | other

// `failures` is how many of the parcel's tries had failed before this one.
pub fn Policy.sets_aside(self, setback: Setback, failures: Size) -> Bool {
  claim result
    == ((setback is :exited(code) and any listed in @codes { listed == code })
      or (setback is not :cut_short and @max_tries is some(most) and failures + 1 >= most))

  // Unless the operator asks for it, no parcel is set aside.
  claim if @codes.is_empty() and @max_tries is none { not result }

  if setback is :cut_short { return false }
  if setback is :exited(code) and @codes.any(listed => listed == code) { return true }
  @max_tries is some(most) and failures >= most - 1
}

pub fn has(spool: Spool, number: Int) -> Bool { spool.top.exists(layout.file(number, :aside)) }

// Sets a parcel aside durably. That frees no room, so if the disk is full and the reserve is
// running low, it leaves the file empty. Otherwise an outage could use up the room that deliveries
// and write-offs need.
pub fn save(spool: Spool, number: Int, cause: Str) {
  claim before spares.save(_, owner, path, _) {
    owner == number and path == layout.file(number, :aside)
  }

  claim if succeeds { spares.save returned _ }

  room.use_reserve_for(spool, () => {
    text = if room.is_running_low(spool) { "" } else { cause }
    spares.save(spool, number, layout.file(number, :aside), text)
  })

  spares.give_way_to(spool, number, :aside)
}

// Returns the cause for each parcel that has such a file among `files`.
pub fn causes(spool: Spool, files: [(Int, Part)]) -> Map<Int, Text> {
  var found = Map<Int, Text>()
  for (number, part) in files {
    if part is not :aside { continue }
    saved = spool.read_if_there(number, :aside) else continue
    cause = spares.cause_in(saved)
    found[number] = if cause.is_empty() {
      "the disk had no room to note why"
    } else {
      cause.utf8_lossy()
    }
  }

  found
}
