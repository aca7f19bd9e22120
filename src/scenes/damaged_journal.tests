// A journal whose end a crash has torn is mended, and one with any other damage is refused.
import exec { Script }
import server/scenarios {
  CommandResult, kill, read_file, remove_file, run_command, start_command, wait, write_file,
}
import ../main { with_machine }
import ./helpers/inputs { Fate, Refusals }
import ./helpers/manifests { delivered_texts, states }
import ./helpers/runs { set_first_aside, start_filling, start_with }
import ./helpers/service { FakeService, Service, sent }
import ./helpers/spool_files { all_files, closed_line, journal_text, stored, write_old_backlog }

with scenarios, Service = FakeService.new()

test "a torn entry is still cut off, even if a power cut has left old lines in its place" {
  with_machine(() => {
    Service.refuse([1])
    (input, torn_size) = each(("a\nb\n", 25), ("a\nb\nc\n", 160))
    start_command("run spool --size 4 upload").type_text(input)
    wait(500ms)
    kill()
    whole = journal_text()
    write_file("spool/journal", whole + "old\n".repeat(40)[..torn_size])
    Service.refuse([])
    expect run_command("run spool upload").exit_code == 0 and delivered_texts().join("") == input
  })
}

test "an entry that a crash has torn is no damage, while its parcel is still open" {
  with_machine(() => {
    expect run_command("run spool upload", input: "a\n").exit_code == 0
    start_filling(["b78\n"])
    kill()
    whole = journal_text()
    write_file("spool/journal", whole + closed_line(2)[..140])
    expect states() == ["delivered", "complete through record 1 of 1, with 0 parcels waiting"]
  })
}

test "a run won't overwrite parcels that the journal has lost" {
  with_machine(() => {
    Service.refuse([1, 2])
    start_command("run spool --size 2 upload").type_text("a\nb\n")
    wait(500ms)
    kill()
    whole = journal_text()
    damaged = each("", whole[..whole.size - 5])
    write_file("spool/journal", damaged)
    outcome = run_command("run spool upload", input: "c\n")
    expect outcome.exit_code == 1 and outcome.stderr.contains("is missing from the journal")
    expect stored(1) == "a\n" and stored(2) == "b\n" and read_file("spool/journal") == damaged
  })
}

test "a run refuses a journal that has lost a parcel that's written off or set aside" {
  with_machine(() => {
    set_first_aside()
    if each(true, false) {
      expect run_command("write-off spool 1 --reason x").exit_code == 0
    } else {
      remove_file("spool/parcels/0000000001.records")
    }

    write_file("spool/journal", "")
    outcome = run_command("run spool upload", input: "b\n")
    expect outcome.exit_code == 1 and outcome.stderr.contains("1 is missing from the journal")
  })
}

test "a journal whose last two entries are garbled is refused, though their parcel's file is gone" {
  with_machine(() => {
    for input in ["a\n", "b\n"] { _ = run_command("run spool upload", input: input) }
    whole = journal_text()
    damaged = whole.replace("\"number\":2", "\"number\":?").replace(":2}\n", ":?}\n")
    write_file("spool/journal", damaged)
    outcome = run_command("run spool upload", input: "c\n")
    expect sent(2) == ["b\n"] and read_file("spool/journal") == damaged
    expect outcome.exit_code == 1 and outcome.stderr.contains("the spool is damaged")
  })
}

test "a journal that's garbled before its last entry is refused, by the line's number" {
  with_machine(() => {
    write_old_backlog(2)
    write_file("spool/journal", closed_line(1).replace("age", "agX") + closed_line(2))
    expect run_command("run spool upload", input: "c\n") == CommandResult {
      exit_code: 1,
      stderr: "parcels: the spool is damaged: journal line 1 is garbled\n",
    }

    expect Service.batches().is_empty()
  })
}

test "someone else's file that's named journal isn't emptied, nor read as an empty manifest" {
  with_machine(() => {
    diary = "Dear diary,\n".repeat(100)
    write_file("spool/journal", diary)
    expect run_command(each("run spool upload", "manifest spool")).exit_code == 1
    expect read_file("spool/journal") == diary
  })
}

const other_commands = [
  "manifest spool",
  "manifest spool --waiting",
  "show spool 2",
  "retry spool 1",
  "retry spool --all",
  "write-off spool 1 --reason x",
]

test "no command takes a parcel that the journal has lost for one that never was" {
  with_machine(() => {
    Service.refuse([2])
    (options, cut) = (each("--max-tries 1", "--pause 1m"), each(10, closed_line(2).size + 1))
    process = start_with("a\n", options)
    process.type_text("b\n")
    wait(300ms)
    kill()
    whole = journal_text()
    write_file("spool/journal", whole[..whole.size - cut])
    before = all_files()
    for command in other_commands {
      expect run_command(command) == CommandResult {
        exit_code: 1,
        stderr: "parcels: the spool is damaged: parcel 2 is missing from the journal\n",
      }
    }

    expect all_files() == before
  })
}

type Garbling = zeros | letters | carriage_returns

fn garble(line: Str, garbling: Garbling) -> Text {
  match garbling {
    :zeros => "\0".repeat(line.size + 1)
    :letters => "{line.upper_ascii()}\n"
    :carriage_returns => "{line}\r\n"
  }
}

type LineCount = Int where 1 <= it <= 8

type Loss = bytes(u8) | lines(LineCount) | garbled(LineCount, Garbling) | the_file

fn lose_from_journal(loss: Loss) {
  whole = journal_text()
  lines = whole.lines()
  match loss {
    :bytes(count) => write_file("spool/journal", whole[..max(whole.size - count, 0)])
    :lines(count) | :garbled(count, _) => {
      kept = max(lines.size - count, 0)
      var text = lines[..kept].map(line => "{line}\n").join("")
      if loss is :garbled(_, garbling) {
        for line in lines[kept..] { text.add(garble(line, garbling)) }
      }

      write_file("spool/journal", text)
    }
    :the_file => remove_file("spool/journal")
  }
}

test "however much of the journal's end is garbled, a number never goes to other records" (
  refusals: Refusals,
  leaves_open: Bool,
  garbled: LineCount,
  garbling: Garbling,
) {
  with_machine(() => {
    numbers = List.filled_by(refusals.size, at => at + 1)
    Service.refuse(numbers.filter(number => refusals[number - 1]))
    process = start_command("run spool --size 4 upload")
    for number in numbers {
      process.type_text("{number}..\n")
      wait(200ms)
    }

    if leaves_open { process.type_text("o\n") }
    wait(200ms)
    kill()

    lose_from_journal(:garbled(garbled, garbling))
    damaged = journal_text()
    Service.refuse([])
    if start_command("run spool upload", piped_input: "new\n").wait_for_exit(5s) == 1 {
      expect read_file("spool/journal") == damaged
    }

    for number in numbers { expect sent(number).all(text => text == "{number}..\n") }
  })
}

type Fates = List<Fate> where 1 <= it.size <= 3

test "whatever the journal loses, the manifest hides no parcel, and commands agree with a run" (
  fates: Fates,
  leaves_open: Bool,
  loss: Loss,
) {
  set_time_limit(120s)
  with_machine(() => {
    process = start_command("run spool --size 4 --pause 1m --set-aside-on 65 upload")
    for at, fate in fates {
      code = match fate {
        :delivered => 0
        :set_aside => 65
        :waiting | :written_off => 1
      }

      Exec.register_once("upload", Script { steps: [:read_to_end], code })
      process.type_text("a\nb\n")
      wait(200ms)
      if fate is :written_off { _ = run_command("write-off spool {at + 1} --reason x") }
    }

    if leaves_open { process.type_text("o\n") }
    wait(200ms)
    kill()
    lose_from_journal(loss)
    before = all_files()

    manifest = run_command("manifest spool")
    for at, fate in fates {
      if fate.is_open and manifest.exit_code == 0 {
        expect manifest.stdout.contains("\n{at + 1}\t")
      }
    }

    outcomes = other_commands.map(command => run_command(command))
    is_unchanged = all_files() == before

    // A parcel whose delivery the journal has lost has no file, and would be retried for ever.
    said = run_command("run spool --max-tries 1 upload").stderr
    for outcome in outcomes {
      if said.contains("missing from the journal") {
        expect outcome == CommandResult { exit_code: 1, stderr: said } and is_unchanged
      } else {
        expect not outcome.stderr.contains("missing from the journal")
      }
    }
  })
}
