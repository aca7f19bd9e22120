// The part of a line that a stop leaves unfinished, and what later runs do with it.
import file_details
import io
import server/scenarios {
  CommandResult, kill, main_host, power_loss, read_file_bytes, run_command, start_command, wait,
  write_file,
}
import ../main { with_machine }
import ./helpers/inputs { Piece, SmallSize }
import ./helpers/manifests { delivered_texts, parcels }
import ./helpers/models { model }
import ./helpers/runs { ending_of, run_for_a_while, start_filling, stop_after }
import ./helpers/service { FakeService, Service }

with scenarios, Service = FakeService.new()

// Each run here has an input of its own. This makes the runs that follow see theirs as one pipe,
// which no earlier run has read.
fn connect_new_pipe() {
  main_host().run_function(() => {
    io.make_folders("/dev")

    // This disk has no times of creation, so the last pipe has to keep its inode from the new one.
    if io.exists("/dev/stdin") { io.rename("/dev/stdin", "/dev/{io.list_names("/dev").size}") }
    file_details.make_pipe("/dev/stdin", 0o600)
    io.sync("/dev")  // It outlasts a power cut.
  })
}

test "a line that a stop leaves unfinished is finished by later runs on the same pipe" {
  with_machine(() => {
    connect_new_pipe()
    stop_after("alpha\nbra")
    expect parcels() == ["1 1-1 stop waiting"]
    (middle, rest) = each(("", "vo\ncharlie\n"), ("v", "o\ncharlie\n"))
    if each(true, false) or not middle.is_empty() { stop_after(middle) }
    expect run_command("run spool upload", input: rest) == CommandResult {}
    expect parcels() == ["1 1-1 stop delivered", "2 2-3 end_of_input delivered"]
    expect delivered_texts() == ["alpha\n", "bravo\ncharlie\n"]
  })
}

test "on another pipe, that part of a line is a record in its own parcel, before the new input" {
  with_machine(() => {
    connect_new_pipe()
    stop_after("alpha\nbra")
    connect_new_pipe()
    expect run_command("run spool --size {each(1, 3, 100)} upload", input: "new\n")
      == CommandResult {}
    expect parcels()[1] == "2 2-2 recovery delivered"
    expect delivered_texts() == ["alpha\n", "bra", "new\n"]
  })
}

test "a kept part isn't joined to a file's input, nor to a pipe's after a reboot" {
  with_machine(() => {
    boot_id = "/proc/sys/kernel/random/boot_id"
    reboots = each(true, false)
    if reboots { connect_new_pipe() } else { write_file("/dev/stdin", "") }
    write_file(boot_id, "first")
    stop_after("bra")
    if reboots { write_file(boot_id, "second") }
    expect run_command("run spool upload", input: "new\n").exit_code == 0
    expect delivered_texts() == ["bra", "new\n"]
  })
}

test "a kept part that has been changed is refused, and left as it is" {
  with_machine(() => {
    stop_after("bra")
    path = "spool/parcels/0000000001.kept"
    changed = (read_file_bytes(path) else panic("no part was kept")).replace("bra", each("bro", ""))
    write_file(path, changed)
    outcome = run_command("run spool upload", input: "new\n")
    expect outcome.exit_code == 1 and outcome.stderr.contains("the spool is damaged")
    expect read_file_bytes(path) == changed and Service.batches().is_empty()
  })
}

test "a stop on a full disk waits for room to keep its part" {
  with_machine(() => {
    process = start_command("run spool upload")
    process.type_text("bra")
    wait(100ms)
    main_host().edit_disk(disk => disk.free_bytes = 0)
    process.signal(:term)
    expect process.wait_for_exit(1m) is none
    main_host().edit_disk(disk => disk.free_bytes = 100_000)
    expect process.wait_for_exit(5s) == 143 and run_command("run spool upload").exit_code == 0
    expect delivered_texts() == ["bra"]
  })
}

type Turn = write(Piece) | stop | stop_and_reconnect | stop_and_kill_the_next
type Turns = List<Turn> where it.size <= 10

fn records_of(text: Str) -> List<Text> { model(text, 1) }

test "runs that are stopped in turn deliver the records that one run for each pipe would" (
  turns: Turns,
  size: SmallSize,
) {
  set_time_limit(120s)
  with_machine(() => {
    connect_new_pipe()
    var expected = List<Text>(), on_this_pipe = "", for_this_run = ""
    for turn in turns {
      if turn is :write(piece) {
        for_this_run.add(piece.text)
        on_this_pipe.add(piece.text)
        continue
      }

      stop_after(replace(edit for_this_run, ""), "--size {size}")
      if turn is :stop_and_reconnect {
        connect_new_pipe()
        expected.append(records_of(replace(edit on_this_pipe, "")))
      } else if turn is :stop_and_kill_the_next {
        start_filling([""])
        kill()
      }
    }

    expect run_command("run spool --size {size} upload", input: for_this_run).exit_code == 0
    expect delivered_texts().flat_map(text => records_of(text))
      == expected + records_of(on_this_pipe)
  })
}

// Gives a last run "z", and returns every parcel's text, with bars between them.
fn texts_after_last_run() -> Text {
  expect run_command("run spool upload", input: "z\n").exit_code == 0
  power_loss()
  expect run_command("run spool upload").exit_code == 0
  delivered_texts().join("|")
}

test "whatever fails in the run that takes it up, a kept part is delivered in exactly one parcel" {
  set_time_limit(300s)
  with_machine(() => {
    connect_new_pipe()
    stop_after("bra")
    is_same_pipe = each(true, false)
    if not is_same_pipe { connect_new_pipe() }
    process = simulate(() => run_for_a_while("run spool upload", "vo\n", 20s))

    // A run that was cut short may not have accepted its input.
    exit_code = ending_of(process)
    (whole, cut_short) = if is_same_pipe {
      ("bravo\n|z\n", "braz\n")
    } else {
      ("bra|vo\n|z\n", "bra|z\n")
    }

    texts = texts_after_last_run()
    expect texts == whole or (exit_code != 0 and texts == cut_short)
  })
}

test "whatever fails in a later stop, a kept part is delivered in exactly one parcel" {
  set_time_limit(300s)
  with_machine(() => {
    connect_new_pipe()
    stop_after("bra")
    (input, whole, cut_short) =
      each(("v", "bravz\n", "braz\n"), ("vo\ncha", "bravo\n|chaz\n", "bravo\n|z\n"))

    process = start_command("run spool upload")
    wait(100ms)
    simulate(() => {
      process.type_text(input)

      // The simulation may send SIGTERM too, which here ends a stopping run at once, like a kill.
      process.signal(:hup)
      _ = process.wait_for_exit(20s)
    })

    exit_code = ending_of(process)
    texts = texts_after_last_run()

    // A stop whose disk or input fails says so, and still ends by its signal.
    has_failed = exit_code != 129
      or ["\"spool/", "\"spool\"", "can't read"].any(
        start => process.stderr().contains("parcels: {start}")
      )
    expect texts == whole or (has_failed and (texts == cut_short or texts == "braz\n"))
  })
}
