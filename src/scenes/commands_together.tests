// What `show`, `retry` and `write-off` have in common, and how they meet each other and a run.
import tasks
import server/scenarios {
  CommandResult, HostProcess, kill, power_loss, run_command, start_command, wait, write_file,
}
import ../main { with_either_disk, with_machine }
import ./helpers/inputs { EarlyParcel, Fate, FewJobs }
import ./helpers/manifests { states }
import ./helpers/models { model_states }
import ./helpers/runs {
  ending_of, pause_at_each_operation, run_for_a_while, set_first_aside, start_with,
}
import ./helpers/service { FakeService, Service, sent }
import ./helpers/spool_files { all_files, saved_journal, stored }

with scenarios, Service = FakeService.new()

test "for any other parcel, or a missing spool, a command says why and changes nothing" {
  with_machine(() => {
    write_file("spool/journal", saved_journal)
    before = all_files()
    (operands, why) = each(
      ("spool 1", "parcel 1 has been delivered"),
      ("spool 0", "there's no parcel 0"),
      ("spool 4", "there's no parcel 4"),
      ("typo 2", "\"typo/journal\": no such file or folder"),
    )
    expect run_command("{each("show", "retry", "write-off --reason x")} {operands}")
      == CommandResult { exit_code: 1, stderr: "parcels: {why}\n" }
    expect all_files() == before
  })
}

test "wherever a command is suspended, a run starts, takes input and delivers it" {
  with_machine(() => {
    set_first_aside()
    command = each("show spool 1", "retry spool --all", "write-off spool 1 --reason x")
    (outcome, process) = pause_at_each_operation(
      70,
      () => run_command(command),
      () => {
        started = start_with("b\nc\n", "--jobs 1")
        wait(500ms)
        expect sent(2) == ["b\n"] and sent(3) == ["c\n"]
        started
      },
    )

    running = process else return
    running.close_input()
    is_shown = command.starts_with("show")
    expect outcome.exit_code == 0 and running.wait_for_exit(2s) == if is_shown { 3 } else { 0 }
    expect sent(1).size == if command.starts_with("retry") { 2 } else { 1 }
  })
}

test "two commands at once act as if one came first" {
  with_either_disk(() => {
    set_first_aside()
    others = ["retry spool 1", "write-off spool 1 --reason y"]
    scenarios.check_concurrent("write-off spool 1 --reason x", others[each(0, 1)], reads: [
      "manifest spool",
    ])
  })
}

test "whatever fails, and however a run, a retry and a write-off meet, a write-off is final" {
  set_time_limit(300s)
  with_either_disk(() => {
    set_first_aside()
    Service.slow_down(50ms)
    process = start_with("", "")
    lag = each(0ms, 190ms, 230ms)  // The run next looks for orders in 200 ms.
    (retry, write_off) = simulate(
      () => tasks.all(
        () => run_for_a_while("retry spool 1"),
        () => {
          wait(lag)
          run_for_a_while("write-off spool 1 --reason x")
        },
      )
    )

    has_succeeded = ending_of(write_off) == 0
    tries = sent(1).size
    process.close_input()
    for other in [retry, process] { _ = ending_of(other) }
    expect run_command("retry spool --all").exit_code == 0
    expect run_command("run spool upload").exit_code == 0
    power_loss()
    if states()[0] == "delivered" {
      expect not has_succeeded and Service.has_taken(1)
    } else {
      expect states()[0] == "written off: x" and sent(1).size == tries
    }

    expect sent(1).all(text => text == "a\n")
  })
}

type Step =
  | feed(is_refused: Bool)
  | relent
  | retry(EarlyParcel)
  | retry_all
  | write_off(EarlyParcel)
  | show(EarlyParcel)
  | crash
  | power_cut
  | start

type Steps = List<Step> where it.size <= 14

test "through any commands and restarts, each parcel's state and tries match a simple model" (
  steps: Steps,
  jobs: FewJobs,
) {
  set_time_limit(120s)
  with_machine(() => {
    command = "run spool --size 4 --jobs {jobs} --set-aside-on 1 upload"
    var process: HostProcess? = start_command(command)
    var fates = List<Fate>(), tries = List<Int>(), refused = List<Int>()
    wait(100ms)
    for step in [Step.feed(true), Step.feed(true)] + steps + [Step.start] {
      match step {
        :feed(is_refused) => if process is some(running) {
          fates.push(:waiting)
          tries.push(0)
          if is_refused { refused.push(fates.size) }
          Service.refuse(refused)
          running.type_text("{fates.size % 10}\n.\n")
        }
        :relent => {
          refused.clear()
          Service.refuse([])
        }
        :retry(number) | :write_off(number) | :show(number) => {
          is_open = fates.get(number - 1)?.is_open else false
          (name, fate, stdout) = match step {
            :retry(_) => ("retry", Fate.waiting, "")
            :write_off(_) => ("write-off --reason x", Fate.written_off, "")
            else => ("show", fates.get(number - 1) else Fate.waiting, "{number}\n.\n")
          }

          outcome = run_command("{name} spool {number}")
          expect (outcome.exit_code, outcome.stdout) == if is_open { (0, stdout) } else { (1, "") }
          if is_open { fates[number - 1] = fate }
        }
        :retry_all => {
          expect run_command("retry spool --all") == CommandResult {}
          for edit fate in fates {
            if fate.is_open { fate = :waiting }
          }
        }
        :crash | :power_cut => {
          if step is :crash { kill() } else { power_loss() }
          process = none
        }
        :start => if process is none { process = start_command(command) }
      }

      wait(1s)
      for at in 0..fates.size {
        if process is not none and fates[at] is :waiting {
          fates[at] = if refused.has(at + 1) { :set_aside } else { :delivered }
          tries[at] += 1
        }

        text = "{(at + 1) % 10}\n.\n"
        expect sent(at + 1) == List.filled(tries[at], text)
        if fates[at].is_open { expect stored(at + 1) == text }
      }

      expect states() == model_states(fates)
    }

    last = process else panic("the last step starts a run")
    last.close_input()
    expect last.wait_for_exit(2s) == if fates.has(:set_aside) { 3 } else { 0 }
  })
}
