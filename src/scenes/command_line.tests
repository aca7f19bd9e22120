// Which command lines are taken, and which are refused.
import exec { Script }
import server/scenarios { read_file, run_command, write_file }
import ../main { with_machine }
import ./helpers/service { FakeService, Service }
import ./helpers/spool_files { saved_journal }

with scenarios, Service = FakeService.new()

test "an option that's out of range is refused" {
  with_machine(() => {
    option = each(
      "--size 0",
      "--size big",
      "--age 0s",
      "--jobs 0",
      "--pause 1h",
      "--max-tries 0",
      "--set-aside-on 0",
      "--set-aside-on 65,256",
      "--set-aside-on 65,",
      "--set-aside-on=",
    )
    expect run_command("run spool {option} upload").exit_code == 2
  })
}

test "an option that's given twice takes its last value" {
  with_machine(() => {
    (code, tries) = each((65, 2), (66, 1))
    for _ in 0..tries {
      Exec.register_once("upload", Script { steps: [:read_to_end], code })
    }

    options = "--set-aside-on 65 --set-aside-on 66 --max-tries 2 --pause 10ms"
    outcome = run_command("run spool {options} upload", input: "a\n")
    expect outcome.exit_code == 3 and outcome.stderr.contains("parcel 1 set aside")
    expect Exec.calls.size == tries
  })
}

test "a header that's empty or has a newline is refused before any input is taken" {
  with_machine(() => {
    header = each("", "id\nname", "id\n", "\n")
    outcome = run_command("run spool --header '{header}' upload", input: "1\n")
    expect outcome.exit_code == 2 and outcome.stderr.contains("--header")
    expect read_file("spool/journal") is none
  })
}

test "a command that doesn't exist is refused before any input is taken" {
  with_machine(() => {
    Exec.only_scripts = true
    outcome = run_command("run spool uplaod", input: "a\n")
    expect outcome.exit_code == 2 and outcome.stderr.contains("can't run the command")
    expect read_file("spool/journal") is none
  })
}

test "a wrong command line for a parcel is refused" {
  with_machine(() => {
    write_file("spool/journal", saved_journal)
    line = each(
      "show spool",
      "show spool two",
      "retry spool",
      "retry spool 2 --all",
      "write-off spool 2",
      "write-off spool --reason x",
      "write-off spool 2 --reason=",
    )
    expect run_command(line).exit_code == 2
  })
}
