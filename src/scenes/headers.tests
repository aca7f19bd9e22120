// The `--header` option, and which header each parcel gets.
import server/scenarios {
  CommandResult, kill, main_host, power_loss, remove_file, run_command, start_command, wait,
  write_file,
}
import ../main { with_machine }
import ./helpers/manifests { check_manifest, delivered_texts, parcels, states }
import ./helpers/runs {
  ending_of, header_option, leave_failed_and_open, run_for_a_while, start_filling, start_with, stop,
  stop_after,
}
import ./helpers/service { FakeService, Service, sent }
import ./helpers/spool_files { files_of, stored }

with scenarios, Service = FakeService.new()

// Returns each try's number, range, checksum and text, as in "1 1-2 4d19c2a5 id,name\n1,a\n2,b\n".
fn labeled_batches() -> List<Text> {
  Service.batches().map(batch => {
    "{batch.number} {batch.first}-{batch.last} {batch.crc32} {batch.text}"
  })
}

test "each parcel begins with the header, which counts in its checksum but not toward --size" {
  with_machine(() => {
    command = "run spool --header id,name --size 8 --jobs 1 upload"
    expect run_command(command, input: "1,a\n2,b\n3,c\n") == CommandResult {}
    expect labeled_batches()
      == ["1 1-2 4d19c2a5 id,name\n1,a\n2,b\n", "2 3-3 7686fedd id,name\n3,c\n"]
    expect run_command("manifest spool").stdout.contains("\n1\t1\t2\t16\t4d19c2a5\t")
    expect states("--waiting") == ["complete through record 3 of 3, with 0 parcels waiting"]
    expect files_of(1).is_empty() and files_of(2).is_empty()
  })
}

test "a header has no escapes and may be over the size, and a line that equals it is a record" {
  with_machine(() => {
    command = "run spool --header 'näme\t\\n' --size 4 --jobs 1 upload"
    expect run_command(command, input: "a\n\nnäme\t\\n\nz") == CommandResult {}
    expect labeled_batches() == [
      "1 1-2 e32d551b näme\t\\n\na\n\n",
      "2 3-3 9aa5e274 näme\t\\n\nnäme\t\\n\n",
      "3 4-4 b50c7d6b näme\t\\n\nz",
    ]
  })
}

test "with no records, a header makes no parcel" {
  with_machine(() => {
    expect run_command("run spool --header id,name upload") == CommandResult {}
    expect Exec.calls.is_empty() and parcels().is_empty() and files_of(1).is_empty()
  })
}

test "a closed parcel keeps its header, or its lack of one, whatever the next run's is" {
  with_machine(() => {
    (first, second) = (each("", "old\n"), each("", "old\n", "newer\n"))
    Service.refuse([1])
    process = start_command("run spool --size 4 --max-tries 1 {header_option(first)} upload")
    process.type_text("a\nb\nc\n")
    wait(300ms)
    stop(process)
    power_loss()
    Service.refuse([])
    expect run_command("show spool 1").stdout == first + "a\nb\n"
    expect run_command("retry spool 1").exit_code == 0
    expect run_command("run spool {header_option(second)} upload", input: "d\n") == CommandResult {}
    expect sent(1) == List.filled(2, first + "a\nb\n")
    expect sent(2) == [first + "c\n"] and sent(3) == [second + "d\n"]
  })
}

test "a parcel that a crash left open, or a kept part, gets the header of the run that closes it" {
  with_machine(() => {
    (first, second) = (each("", "old\n"), each("", "old\n", "newer\n"))
    records = each("old\na\n", "half")
    if records == "half" {
      stop_after(records, header_option(first))
    } else {
      start_command("run spool {header_option(first)} upload").type_text(records)
      wait(100ms)
      kill()
    }

    expect run_command("run spool {header_option(second)} upload") == CommandResult {}
    expect sent(1) == [second + records]
    expect parcels() == ["1 1-{records.lines().size} recovery delivered"]
  })
}

test "a header that a crash left with no records is no parcel, and joins no later one" {
  with_machine(() => {
    write_file("spool/parcels/0000000001.header", "old\n")
    expect run_command("run spool upload", input: "a\n") == CommandResult {}
    expect delivered_texts() == ["a\n"]
  })
}

test "a parcel whose header is lost or changed is neither sent nor shown, and can be written off" {
  with_machine(() => {
    Service.refuse([1])
    _ = start_with("a\n", "--header id --max-tries 1")
    path = "spool/parcels/0000000001.header"
    if each(true, false) { write_file(path, "ID\n") } else { remove_file(path) }
    outcome = run_command("show spool 1")
    expect outcome.exit_code == 1 and outcome.stdout.is_empty()
    expect run_command("retry spool 1").exit_code == 0
    wait(2s)
    expect sent(1) == ["id\na\n"] and states()[0].contains("no longer has the bytes")
    expect run_command("write-off spool 1 --reason x").exit_code == 0 and files_of(1).is_empty()
  })
}

test "a parcel that has filled the disk closes with its header, which already has its room" {
  with_machine(() => {
    header = "h".repeat(99_999) + "\n"
    process = start_command("run spool --age 10s {header_option(header)} upload")
    process.type_text("a\n")
    wait(500ms)
    main_host().edit_disk(disk => disk.free_bytes = 0)
    if each(true, false) {
      kill()
      _ = start_command("run spool {header_option(header)} upload")
    }

    wait(11s)
    expect sent(1) == [header + "a\n"] and states()[0] == "delivered"
  })
}

test "on a full disk, a parcel that a crash left open gets a new header from the reserve" {
  with_machine(() => {
    start_filling(["a\n"])
    kill()
    main_host().edit_disk(disk => disk.free_bytes = 0)
    process = start_command("run spool --header id upload", piped_input: "")
    expect process.wait_for_exit(1m) == 0 and sent(1) == ["id\na\n"]
  })
}

test "a header that's larger than the reserve waits for room, while the backlog makes some" {
  with_machine(() => {
    (header, record) = ("h".repeat(99_999) + "\n", "x".repeat(199_999) + "\n")
    Service.refuse([1])
    start_command("run spool --size 100K upload").type_text(record + "a\n")
    wait(500ms)
    kill()
    main_host().edit_disk(disk => disk.free_bytes = 0)
    process = start_command("run spool {header_option(header)} upload", piped_input: "")
    wait(5s)
    expect process.stderr().contains("waiting for room on the disk") and stored(2) == "a\n"
    Service.refuse([])
    expect process.wait_for_exit(1m) == 0 and sent(2) == [header + "a\n"]
  })
}

// Runs with this header under faults, between two runs that have others.
fn check_change_to(header: Str) {
  with_machine(() => {
    leave_failed_and_open("--header '#old'")
    command = "run spool --size 4 {header_option(header)} upload"
    exit_code = ending_of(simulate(() => run_for_a_while(command, "d\n", 20s)))
    if each(true, false) { power_loss() }
    check_manifest()
    closed = parcels().size
    expect run_command("run spool --header '#last' upload").exit_code == 0

    // A run that was cut short may not have accepted its input.
    texts = delivered_texts()
    expect texts.size == 3 or (exit_code != 0 and texts.size == 2)
    expect texts[0] == "#old\na\nb\n"
    for at in 1..texts.size {
      expect texts[at] == "{if at < closed { header } else { "#last\n" }}{["c", "d"][at - 1]}\n"
    }

    // A power cut may bring back a delivered parcel's files, until the next run.
    expect run_command("run spool upload") == CommandResult {}
    for at in 0..3 { expect files_of(at + 1).is_empty() }
  })
}

test "whatever fails while the header changes, each parcel has one header and its own records" {
  set_time_limit(300s)
  check_change_to("#newer\n")
}

test "whatever fails once the header is dropped, each parcel has just the bytes that were told" {
  set_time_limit(300s)
  check_change_to("")
}
