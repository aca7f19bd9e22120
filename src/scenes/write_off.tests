// The `write-off` command.
import server/scenarios {
  CommandResult, kill, main_host, power_loss, remove_file, run_command, wait,
}
import ../main { with_either_disk, with_machine }
import ./helpers/manifests { parcels, refused_state, states }
import ./helpers/runs { ending_of, run_for_a_while, set_first_aside, start_hanging, start_with }
import ./helpers/service { FakeService, Service, sent }
import ./helpers/spool_files { files_of, stored }

with scenarios, Service = FakeService.new()

test "a parcel that's written off keeps its number and its row, and nothing else" {
  with_machine(() => {
    Service.refuse([1])
    process = start_with("a\n", each("--max-tries 1", "--pause 5m"))
    expect run_command("write-off spool 1 --reason x") == CommandResult {}
    expect files_of(1).is_empty()
    for command in ["retry", "show", "write-off --reason y"] {
      expect run_command("{command} spool 1")
        == CommandResult { exit_code: 1, stderr: "parcels: parcel 1 has been written off\n" }
    }

    expect run_command("retry spool --all") == CommandResult {}
    if each(true, false) { wait(10m) }
    process.type_text("b\n")
    process.close_input()
    expect process.wait_for_exit(2s) == 0 and sent(1).size == 1
    expect parcels() == ["1 1-1 size written off: x", "2 2-2 size delivered"]
    expect states("--waiting") == [
      "settled through record 2, with 0 set aside and 1 written off",
      "complete through record 0 of 2, with 0 parcels waiting",
    ]
  })
}

test "a write-off is refused while a try is running, which can then deliver" {
  with_machine(() => {
    Service.slow_down(3s)
    _ = start_with("a\n", "")
    expect run_command("write-off spool 1 --reason x")
      == CommandResult { exit_code: 1, stderr: "parcels: a try of parcel 1 is running\n" }
    wait(3s)
    expect parcels() == ["1 1-1 size delivered"]
  })
}

test "a write-off works on a full disk and with a lost file, and survives a power cut" {
  with_machine(() => {
    _ = start_hanging(1, tries: 1)
    wait(500ms)
    kill()
    if each(true, false) { remove_file("spool/parcels/0000000001.records") }
    main_host().edit_disk(disk => disk.free_bytes = 0)
    expect run_command("write-off spool 1 --reason x") == CommandResult {}
    power_loss()
    expect files_of(1).is_empty() and states()[0] == "written off: x"
    expect run_command("run spool upload") == CommandResult {} and sent(1).is_empty()
  })
}

test "whatever fails in a write-off, the parcel is either written off or whole" {
  set_time_limit(120s)
  with_either_disk(() => {
    set_first_aside()
    has_succeeded = ending_of(simulate(() => run_for_a_while("write-off spool 1 --reason x"))) == 0
    if each(true, false) { power_loss() }
    if has_succeeded { expect files_of(1).is_empty() }
    exit_code = run_command("run spool upload").exit_code
    power_loss()
    if has_succeeded or exit_code == 0 {
      expect exit_code == 0 and states()[0] == "written off: x"
    } else {
      expect exit_code == 3 and states()[0] == refused_state and stored(1) == "a\n"
    }

    expect sent(1).size == 1
  })
}
