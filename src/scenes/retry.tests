// The `retry` command.
import exec { Script }
import server/scenarios { CommandResult, main_host, power_loss, run_command, wait }
import ../main { with_either_disk, with_machine }
import ./helpers/manifests { delivered_texts, refused_state, states }
import ./helpers/runs { set_first_aside, start_with }
import ./helpers/service { FakeService, Service, sent }

with scenarios, Service = FakeService.new()

test "retry has a parcel tried within 2 s, and starts its pauses and its count afresh" {
  with_machine(() => {
    Service.refuse([1, 2])
    _ = start_with("a\nb\n", "--pause 1m --max-tries 3")
    wait(each(1m, 3m))  // It has failed twice, or it has been set aside.
    tries = sent(1).size
    expect run_command("retry spool 1") == CommandResult {}
    expect states()[0].starts_with("waiting")
    wait(2s)
    expect sent(1).size == tries + 1 and sent(2).size == tries
    wait(1m)
    expect sent(1).size == tries + 2 and states()[0].starts_with("waiting")
    wait(1h)
    expect sent(1) == List.filled(tries + 3, "a\n") and states()[0] == refused_state
  })
}

test "the count starts afresh even if the parcel falls due before the run has looked" {
  with_machine(() => {
    Service.refuse([1])
    _ = start_with("a\n", "--pause 700ms --max-tries 2")
    wait(350ms)
    expect run_command("retry spool 1").exit_code == 0 and sent(1).size == 1
    wait(5s)
    expect sent(1).size == 3
  })
}

test "with no run, retry survives a power cut, and the next run tries the parcel first" {
  with_machine(() => {
    Service.refuse([1])
    expect run_command("run spool --max-tries 3 upload", input: "a\n").exit_code == 3
    if each(true, false) { main_host().edit_disk(disk => disk.free_bytes = 0) }
    expect run_command("retry spool {each("1", "--all")}") == CommandResult {}
    power_loss()
    expect states() == ["waiting", "complete through record 0 of 1, with 1 parcel waiting"]

    main_host().edit_disk(disk => disk.free_bytes = 1_000_000)
    Service.refuse([])
    expect run_command("run spool --jobs 1 upload", input: "b\n") == CommandResult {}
    expect Service.batches()[3..].map(batch => batch.text) == ["a\n", "b\n"]
    expect run_command("retry spool --all") == CommandResult {}
  })
}

test "a run whose input ends just after a retry still delivers that parcel" {
  with_machine(() => {
    Service.refuse([1])
    process = start_with("a\n", "--max-tries 1")
    Service.refuse([])
    expect run_command("retry spool 1").exit_code == 0
    process.close_input()
    expect process.wait_for_exit(2s) == 0 and delivered_texts() == ["a\n"]
  })
}

test "retry leaves a running try alone, and its outcome stands" {
  with_machine(() => {
    Exec.register_once("upload", Script { steps: [:read_to_end, :sleep(3s)], code: 1 })
    (options, state) = each(("--max-tries 1", refused_state), ("--pause 1m", "waiting, failed"))
    _ = start_with("a\n", options)
    wait(each(0s, 2650ms))
    expect run_command("retry spool {each("1", "--all")}") == CommandResult {}
    wait(30s)
    expect Exec.calls.size == 1 and states()[0].starts_with(state)
  })
}

test "parcels that are put back and hang leave a job for later ones" {
  with_machine(() => {
    Service.refuse([1, 2])
    process = start_with("a\nb\n", "--jobs 2 --max-tries 1")
    Exec.register_once("upload", Script { steps: [:sleep(24h)] })
    expect run_command("retry spool --all").exit_code == 0
    wait(2s)
    process.type_text("c\n")
    wait(500ms)
    expect sent(3) == ["c\n"] and Exec.calls.size == 4
  })
}

test "whatever fails, a retry is all or nothing" {
  with_either_disk(() => {
    set_first_aside()
    scenarios.check_all_or_nothing("retry spool 1", reads: ["manifest spool"])
  })
}
