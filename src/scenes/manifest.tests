// What the manifest shows.
import io
import server/scenarios {
  CommandResult, kill, main_host, power_loss, read_file, run_command, start_command, wait,
  write_file,
}
import ../main { with_machine }
import ./helpers/manifests { check_manifest, refused_state, states }
import ./helpers/runs { pause_at_each_operation, start_filling }
import ./helpers/service { FakeService, Service, sent }
import ./helpers/spool_files { closed_line, saved_journal }

with scenarios, Service = FakeService.new()

test "the manifest shows each range, and stops counting at the first gap" {
  with_machine(() => {
    write_file("spool/journal", saved_journal)
    heading = "parcel\tfirst\tlast\tbytes\tcrc32\tclosed_at\tclosed_by\tstate\n"
    first = "1\t1\t2\t4\t000000ff\t2027-01-06T09:59:00.000Z\tsize\tdelivered\n"
    second = "2\t3\t3\t2\t000000ff\t2027-01-06T10:00:00.000Z\thour\twaiting\n"
    third = "3\t4\t9\t12\t000000ff\t2027-01-06T10:01:00.000Z\tage\tdelivered\n"
    summary = "complete through record 2 of 9, with 1 parcel waiting\n"
    expect run_command("manifest spool")
      == CommandResult { stdout: heading + first + second + third + summary }
    expect run_command("manifest spool --waiting").stdout == heading + second + summary
  })
}

test "the manifest's numbers are plain digits, however large" {
  with_machine(() => {
    write_file("spool/journal", List.filled_by(1200, at => closed_line(at + 1)).join(""))
    expect states().last() == "complete through record 0 of 1200, with 1200 parcels waiting"
  })
}

test "the manifest says why a parcel is waiting, until it's delivered" {
  with_machine(() => {
    Service.refuse([1])
    process = start_command("run spool upload", piped_input: "a\n")
    wait(500ms)
    row = run_command("manifest spool").stdout.lines()[1]
    expect row.contains("\twaiting, failed at 2027-03-01T09:00:")
    expect row.ends_with("Z: the command exited with 1")
    Service.refuse([])
    expect process.wait_for_exit(5s) == 0 and read_file("spool/parcels/0000000001.failure") is none
  })
}

test "a command gets the same eight digits of checksum as the manifest shows" {
  with_machine(() => {
    expect run_command("run spool upload", input: "195\n").exit_code == 0
    expect Service.batches().map(batch => batch.crc32) == ["008db56f"]
    check_manifest()
  })
}

test "a folder that isn't a spool has no manifest" {
  with_machine(() => {
    expect run_command("manifest typo") == CommandResult {
      exit_code: 1,
      stderr: "parcels: \"typo/journal\": no such file or folder\n",
    }
  })
}

test "a size and checksum that the manifest has told survive a power cut and a new header" {
  with_machine(() => {
    start_filling(["a\n"])
    kill()

    // This is what a run leaves if it's killed before it has synced the parcel's entry.
    main_host().run_function(() => {
      io.sync_tree("spool")
      io.open_to_write("spool/journal").add(closed_line(1))
    })

    expect run_command("manifest spool").stdout.contains("\n1\t1\t1\t2\tddeaa107\t")
    power_loss()
    expect run_command("run spool --header id upload").exit_code == 0 and sent(1) == ["a\n"]
  })
}

test "wherever the manifest is suspended, what a run does meanwhile is no damage" {
  with_machine(() => {
    Service.refuse([1, 2])
    process = start_command("run spool --size 4 --max-tries 1 upload")
    process.type_text("a\nb\nc\n")
    wait(300ms)
    more = each("d\n", "d\ne\nf\ng\n")
    (outcome, _) = pause_at_each_operation(
      50,
      () => run_command("manifest spool"),
      () => {
        // The pause has caught the run too.
        process.signal(:kill)
        start_command("run spool --size 4 --max-tries 1 upload").type_text(more)
        wait(500ms)
      },
    )

    expect outcome.exit_code == 0 and outcome.stdout.contains(refused_state)
  })
}
