// What a signal does to the input, and to the tries that are running.
import exec { Script }
import unix
import server/scenarios {
  CommandResult, HostProcess, main_host, power_loss, run_command, start_command, wait,
}
import ../main { with_machine }
import ./helpers/inputs { Header }
import ./helpers/manifests { delivered_texts, parcels, refused_state, states }
import ./helpers/runs { header_option, pause_at_each_operation, start_with, stop }
import ./helpers/service { FakeService, Service, sent }
import ./helpers/spool_files { stored }

with scenarios, Service = FakeService.new()

test "a signal closes the open parcel at the end of a record, and the next run delivers it" {
  with_machine(() => {
    process = start_command("run spool upload")
    process.type_text("a\nb")
    wait(100ms)
    (signal, exit_code) = each((unix.SignalKind.term, 143), (unix.SignalKind.hup, 129))
    process.signal(signal)
    wait(1500ms)
    process.type_text("c\nnot for this run\n")
    expect process.wait_for_exit(5s) == exit_code and parcels() == ["1 1-2 stop waiting"]
    expect run_command("run spool upload").exit_code == 0 and sent(1) == ["a\nbc\n"]
  })
}

test "a signal loses neither a service's last words nor a line that's never finished" {
  with_machine(() => {
    process = start_command("run spool upload")
    wait(100ms)
    process.signal(:int)
    wait(500ms)
    process.type_text("goodbye\nha")
    has_input_ended = each(true, false)
    if has_input_ended { process.close_input() }
    expect process.wait_for_exit(5s) == 130 and run_command("run spool upload").exit_code == 0
    expect delivered_texts() == if has_input_ended { ["goodbye\nha"] } else { ["goodbye\n", "ha"] }
  })
}

// Sends SIGTERM while the disk is slow to answer for `path`, and checks that nothing starts after
// it.
fn stop_on_slow_disk(process: HostProcess, path: Text, delay: Duration) {
  main_host().edit_disk(disk => expect disk.stall(path))
  wait(delay)
  process.signal(:term)
  started = Exec.calls.size
  wait(100ms)
  main_host().edit_disk(disk => _ = disk.stall(none))
  expect process.wait_for_exit(10s) == 143 and Exec.calls.size == started
}

test "no command starts for a parcel whose file is being checked when a signal comes" {
  with_machine(() => {
    Service.refuse([1])
    process = start_command("run spool upload", piped_input: "a\n")
    wait(500ms)
    stop_on_slow_disk(process, "spool/parcels/0000000001.records", 1s)
    expect parcels() == ["1 1-1 end_of_input waiting"] and stored(1) == "a\n"
  })
}

test "no command starts after a signal, whatever the run is waiting for" {
  with_machine(() => {
    Service.refuse([1, 2])
    process = start_command("run spool --size 2 --jobs {each(1, 4)} upload")
    process.type_text("a\nb\n")
    wait(500ms)
    process.type_text("c\nd")
    path = each("spool", "spool/journal", "spool/parcels", "spool/parcels/0000000002.records")
    stop_on_slow_disk(process, path, each(0ms, 1ms, 300ms, 1s, 3s))
  })
}

test "after a signal, a child that's nearly done may finish, and one that isn't is stopped" {
  with_machine(() => {
    for time in [3s, 1h] {
      Exec.register_once("upload", Script { steps: [:read_to_end, :sleep(time)] })
    }

    process = start_command("run spool --size 2 upload")
    process.type_text("a\nb\n")
    wait(500ms)
    stop(process)
    expect parcels() == ["1 1-1 size delivered", "2 2-2 size waiting"]
  })
}

table Habit | works_for: Duration | reads: Bool | ignores_signals: Bool {
  quick     | 5s                  | true        | false
  slow      | 6s                  | true        | false
  stubborn  | 24h                 | true        | true
  deaf      | 24h                 | false       | true
}

type Habits = List<Habit> where it.size <= 4

test "whatever its commands are doing, a stop gives them 5 s, and then says only which failed" (
  habits: Habits,
  times_out: Bool,
) {
  with_machine(() => {
    process =
      start_command("run spool --size 1 --timeout {if times_out { "3s" } else { "1h" }} upload")
    reason = if times_out { "the command took too long" } else { "the try was interrupted" }
    var expected = List<Text>()
    for at, habit in habits {
      steps: List<exec.ScriptStep> = if habit.reads {
        [:read_to_end, :sleep(habit.works_for)]
      } else {
        [:sleep(habit.works_for)]
      }

      Exec.register_once("upload", Script { steps, ignores_signals: habit.ignores_signals })
      process.type_text("x".repeat(99_999) + "\n")
      wait(50ms)
      if times_out or habit is not :quick {
        expected.push("parcels: parcel {at + 1} failed: {reason}; trying again in the next run")
      }
    }

    wait(500ms)
    process.signal(:term)
    expect process.wait_for_exit(7500ms) == 143
    expect process.stderr().lines().map(line => copy line).sorted() == expected
  })
}

test "a try that a stop cuts short doesn't count, but one that fails by itself meanwhile does" {
  with_machine(() => {
    for time in [3s, 1h] {
      Exec.register_once("upload", Script { steps: [:read_to_end, :sleep(time)], code: 1 })
    }

    process = start_with("a\nb\n", each("--max-tries 1", "--set-aside-on 1"))
    stop(process)
    expect states()[0] == refused_state and parcels()[1] == "2 2-2 size waiting"
  })
}

test "a refusal that comes after a retry and a stop still sets its parcel aside" {
  with_machine(() => {
    Exec.register_once("upload", Script { steps: [:read_to_end, :sleep(2s)], code: 65 })
    process = start_with("a\n", "--set-aside-on 65")
    expect run_command("retry spool 1") == CommandResult {}
    wait(500ms)
    stop(process)
    expect states()[0] == "set aside: the command exited with 65"
    expect run_command("run spool upload") == CommandResult { exit_code: 3 } and sent(1).is_empty()
  })
}

table Ending     | works_for: Duration | code: Int | state: Str {
  accepts        | 2s                  | 0         | "delivered"
  refuses        | 2s                  | 1         | refused_state
  needs_too_long | 1h                  | 1         | "waiting"
}

data Try { ending: Ending, is_retried: Bool }
type Tries = List<Try> where 1 <= it.size <= 4
type Tenths = Int where 0 <= it <= 25

test "whatever was asked during a try, a stop keeps its outcome, or else leaves its parcel waiting" (
  tries: Tries,
  header: Header,
  counts_tries: Bool,
  stops_after: Tenths,
) {
  with_machine(() => {
    policy = if counts_tries { "--max-tries 1" } else { "--set-aside-on 1" }
    process = start_with("", "{policy} {header_option(header.line)}")
    for at, Try { ending, is_retried } in tries {
      script = Script { steps: [:read_to_end, :sleep(ending.works_for)], code: ending.code }
      Exec.register_once("upload", script)
      process.type_text("a\n")
      wait(100ms)
      if is_retried {
        expect run_command("retry spool {at + 1}") == CommandResult {}
      }
    }

    wait(100ms * stops_after)
    stop(process)
    power_loss()
    expect states()[..tries.size].map(state => copy state.cut(',').0)
      == tries.map(tried => copy tried.ending.state)
  })
}

test "wherever a stop finds a run, a refusal is kept, and a try that's cut short doesn't count" {
  set_time_limit(120s)
  with_machine(() => {
    process = start_with("", "--max-tries 1 --header id")
    ending = each(Ending.refuses, Ending.needs_too_long)
    script = Script { steps: [:read_to_end, :sleep(ending.works_for)], code: ending.code }
    Exec.register_once("upload", script)
    (_, stopped) = pause_at_each_operation(
      150,
      () => {
        process.type_text("a\n")
        wait(2200ms)
      },
      () => process.signal(:term),
    )

    if stopped is none { return }
    expect process.wait_for_exit(10s) == 143
    expect states()[0].starts_with(if Exec.calls.is_empty() { "waiting" } else { ending.state })
  })
}
