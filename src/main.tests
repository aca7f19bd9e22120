// These tests run the real main on a simulated machine, whose clock starts just after 09:00.
import server/scenarios { CommandResult, run_command }

with scenarios

// A journal as it's saved, which later versions have to go on reading.
const saved_journal = embed "../test/three-parcels.journal"

test "the manifest shows each range, and stops counting at the first gap" {
  scenarios.run(main, autostart: false, files: [("spool/journal", saved_journal)], () => {
    heading = "parcel\tfirst\tlast\tbytes\tcrc32\tclosed_at\tclosed_by\tstate\n"
    first = "1\t1\t2\t4\t000000ff\t2027-01-06T09:59:00.000Z\tsize\tdelivered\n"
    second = "2\t3\t3\t2\t000000ff\t2027-01-06T10:00:00.000Z\thour\twaiting\n"
    third = "3\t4\t9\t12\t000000ff\t2027-01-06T10:01:00.000Z\tage\tdelivered\n"
    summary = "complete through record 2 of 9, with 1 parcel waiting\n"
    expect run_command("manifest spool")
      == CommandResult { stdout: heading + first + second + third + summary }
    expect run_command("manifest spool --waiting").stdout == heading + second + summary
  })
}

test "a folder that isn't a spool has no manifest" {
  scenarios.run(main, autostart: false, () => {
    expect run_command("manifest typo") == CommandResult {
      exit_code: 1,
      stderr: "parcels: \"typo/journal\": no such file or folder\n",
    }
  })
}
