// When a run stops trying a parcel.
import exec { Script }
import server/scenarios {
  CommandResult, kill, power_loss, remove_file, run_command, wait, write_file,
}
import ../main { with_either_disk, with_machine }
import ./helpers/manifests { refused_state, states }
import ./helpers/runs { ending_of, run_for_a_while, start_with }
import ./helpers/service { FakeService, Service, sent }
import ./helpers/spool_files { path_of, stored, write_old_backlog }

with scenarios, Service = FakeService.new()

test "a listed exit code sets a parcel aside, even unread, and no later run tries it" {
  with_machine(() => {
    steps: List<exec.ScriptStep> = if each(true, false) { [:read_to_end] } else { [] }
    Exec.register_once("upload", Script { steps, code: 66 })
    line = "x".repeat(99_999) + "\n"
    expect run_command("run spool --size 1 --set-aside-on 65,66 upload", input: line + "b\n")
      == CommandResult {
        exit_code: 3,
        stderr: "parcels: parcel 1 set aside: the command exited with 66\n",
      }

    power_loss()
    expect run_command("run spool upload", input: "c\n") == CommandResult { exit_code: 3 }
    expect sent(1).is_empty() and run_command("show spool 1").stdout == line
    expect states("--waiting") == [
      "set aside: the command exited with 66",
      "settled through record 0, with 1 set aside and 0 written off",
      "complete through record 0 of 3, with 1 parcel waiting",
    ]
  })
}

test "--max-tries counts this run's failures, and a code that isn't listed is just one of them" {
  with_machine(() => {
    Service.refuse([1])
    _ = start_with("a\n", "--max-tries 3")
    wait(1s)
    kill()
    expect sent(1).size == 2
    outcome = run_command("run spool --max-tries 3 --set-aside-on 65 upload")
    expect outcome.exit_code == 3 and sent(1).size == 5 and states()[0] == refused_state
    expect outcome.stderr.lines() == [
      "parcels: parcel 1 failed: the command exited with 1; trying again in 1s",
      "parcels: parcel 1 failed: the command exited with 1; trying again in 2s",
      "parcels: parcel 1 set aside: the command exited with 1",
    ]
  })
}

test "a timeout and a lost file count as failed tries" {
  with_machine(() => {
    Service.refuse([1])
    _ = start_with("a\n", "")
    kill()
    remove_file("spool/parcels/0000000001.records")
    Exec.register_once("upload", Script { steps: [:sleep(24h)] })
    expect run_command("run spool --max-tries 1 --timeout 3s upload", input: "b\n").exit_code == 3
    expect states()[..2] == [
      "set aside: \"spool/parcels/0000000001.records\": no such file or folder",
      "set aside: the command took too long",
    ]
  })
}

test "a parcel whose file has changed is set aside unsent, for the reason that show gives" {
  with_machine(() => {
    write_old_backlog(1)
    write_file(path_of(1, "records"), "x\n")
    why = "its file no longer has the bytes that it was closed with"
    expect run_command("show spool 1")
      == CommandResult { exit_code: 1, stderr: "parcels: can't show parcel 1: {why}\n" }
    expect run_command("run spool --max-tries 1 upload", input: "b\n")
      == CommandResult { exit_code: 3, stderr: "parcels: parcel 1 set aside: {why}\n" }
    expect Service.batches().map(batch => "{batch.number} {batch.first} {batch.text}")
      == ["2 2 b\n"]
  })
}

test "whatever fails while a parcel is set aside, it stays whole, and stays so once that's said" {
  set_time_limit(120s)
  with_either_disk(() => {
    Service.refuse([1])
    _ = start_with("a\n", "")
    kill()
    process = simulate(() => run_for_a_while("run spool --max-tries 1 upload"))
    _ = ending_of(process)
    power_loss()
    expect stored(1) == "a\n"
    if process.stderr().contains("set aside") { expect states()[0].starts_with("set aside: ") }
  })
}
