// The `show` command.
import server/scenarios { CommandResult, kill, remove_file, run_command, write_file }
import ../main { with_machine }
import ./helpers/runs { start_with }
import ./helpers/service { FakeService, Service }

with scenarios, Service = FakeService.new()

test "show prints a waiting parcel's exact bytes, with or without a run" {
  with_machine(() => {
    Service.refuse([2])
    _ = start_with("a\n\0\tb\r\n", "")
    if each(true, false) { kill() }
    expect run_command("show spool 2") == CommandResult { stdout: "\0\tb\r\n" }
  })
}

test "show prints nothing of a parcel whose file is lost or changed" {
  with_machine(() => {
    Service.refuse([1])
    line = "x".repeat(99_999) + "\n"
    _ = start_with(line, "")
    path = "spool/parcels/0000000001.records"
    changed = each(line[1..], line + "\n", line[..99_999] + "x", "lost")
    if changed == "lost" { remove_file(path) } else { write_file(path, changed) }
    outcome = run_command("show spool 1")
    expect outcome.exit_code == 1 and outcome.stdout.is_empty() and not outcome.stderr.is_empty()
  })
}
