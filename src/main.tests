// These tests run the real main on a simulated machine, whose clock starts just after 09:00.
import exec { Script }
import system
import server/scenarios {
  CommandResult, kill, main_host, power_loss, read_file, remove_file, run_command, start_command,
  wait, write_file,
}
import ./scenes/helpers/inputs { EarlyParcel, Header, Refusals }
import ./scenes/helpers/manifests {
  check_manifest, delivered_texts, parcels, refused_state, states, waiting_parcels,
}
import ./scenes/helpers/runs {
  ending_of, header_option, leave_failed_and_open, pause_at_each_operation, run_for_a_while,
  set_first_aside, start_filling, start_hanging, start_with, stop, stop_after,
}
import ./scenes/helpers/service { FakeService, Service, sent, upload }
import ./scenes/helpers/spool_files { all_files, closed_line, files_of, path_of, stored }

with scenarios, Service = FakeService.new()

pub fn with_machine(scene: fn()) {
  scenarios.run(main, autostart: false, other_programs: _ => upload(), scene)
}

test "a second run is kept out of the spool" {
  with_machine(() => {
    _ = start_command("run spool upload")
    wait(1s)
    expect run_command("run spool upload", input: "a\n")
      == CommandResult { exit_code: 1, stderr: "parcels: another run is using this spool\n" }
  })
}

test "a full disk holds the input back, and deliveries make room for the rest" {
  with_machine(() => {
    Service.refuse(List.filled_by(12, at => at + 1))
    input = List.filled_by(12, at => "{at}".pad_end(9999, '.') + "\n")
    process = start_command("run spool --size 10000 upload")
    process.type_text(input[0])
    wait(500ms)
    main_host().edit_disk(disk => disk.free_bytes = 35_000)
    for record in input[1..] { process.type_text(record) }
    process.close_input()
    wait(5s)
    expect process.stderr().contains("waiting for room on the disk") and parcels().size < 12

    // Not even the journal has any room now.
    main_host().edit_disk(disk => disk.free_bytes = 0)
    Service.refuse([])
    expect process.wait_for_exit(1m) == 0
    for at, record in input { expect sent(at + 1).last() == record }
  })
}

test "the disk's reserve is made again if a power cut has emptied it" {
  with_machine(() => {
    write_file("spool/reserve", "")
    expect run_command("run spool upload", input: "a\n").exit_code == 0
    expect read_file("spool/reserve")?.size == 64 << 10
  })
}

test "a parcel that has filled the disk by itself still closes at its age, and makes room" {
  with_machine(() => {
    record = "x".repeat(99_999) + "\n"
    process = start_command("run spool --age 10s upload")
    process.type_text(record)
    wait(500ms)
    main_host().edit_disk(disk => disk.free_bytes = 1000)
    process.type_text(record[50_000..])
    process.close_input()
    expect process.wait_for_exit(1m) == 0
    expect delivered_texts() == [record, record[50_000..]]
    expect parcels()[0] == "1 1-1 age delivered"
  })
}

test "a parcel that a crash left open is delivered, though the disk has no room for a copy of it" {
  with_machine(() => {
    record = "x".repeat(99_999) + "\n"
    start_filling([record])
    kill()
    main_host().edit_disk(disk => disk.free_bytes = 1000)
    expect start_command("run spool upload", piped_input: "a\n").wait_for_exit(1h) == 0
    expect delivered_texts() == [record, "a\n"]
  })
}

test "with no room for a copy, the open parcel still loses its junk and survives a power cut" {
  with_machine(() => {
    record = "x".repeat(99_999) + "\n"
    Service.refuse([1])
    start_filling([record])
    kill()
    write_file("spool/parcels/0000000001.records", record + "half a write")
    main_host().edit_disk(disk => disk.free_bytes = 1000)
    _ = start_command("run spool upload")
    wait(500ms)
    power_loss()
    expect parcels() == ["1 1-1 recovery waiting"] and stored(1) == record
  })
}

type Strain = long_record | outage | relent | pause | crash
type Strains = List<Strain> where it.size <= 12
type RecordsOfRoom = Int where 1 <= it <= 4

test "on a disk with room for a record, every run gets its work done once the service is back" (
  strains: Strains,
  room: RecordsOfRoom,
) {
  set_time_limit(120s)
  with_machine(() => {
    // The reserve and the journal have room besides.
    main_host().edit_disk(disk => disk.free_bytes = (64 << 10) + 4000 + room * 10_000)
    command = "run spool --age 5s --max-pause 2s upload"
    var process = start_command(command)
    for strain in strains {
      match strain {
        :long_record => process.type_text("x".repeat(9999) + "\n")
        :outage => Service.refuse(List.filled_by(12, at => at + 1))
        :relent => Service.refuse([])
        :pause => wait(5s)
        :crash => {
          kill()
          process = start_command(command)
        }
      }

      wait(200ms)
    }

    Service.refuse([])
    process.close_input()
    expect process.wait_for_exit(10m) == 0
    expect delivered_texts().all(text => text.size % 10_000 == 0)
  })
}

test "the open parcel doesn't take the room that the reserve has given up" {
  with_machine(() => {
    Service.refuse([1, 2])
    process = start_command("run spool --age 10s --max-pause 1s upload")
    for record in ["a\n", "b\n"] {
      process.type_text(record)
      wait(11s)
    }

    process.type_text("c\n")
    wait(100ms)
    main_host().edit_disk(disk => disk.free_bytes = 0)
    Service.refuse([2])
    wait(2s)
    expect parcels() == ["1 1-1 age delivered", "2 2-2 age waiting"]

    // With its mark of 20 bytes, this is just enough to fill the disk again.
    var free = 0
    main_host().edit_disk(disk => free = disk.free_bytes)
    process.type_text("x".repeat(free - 21) + "\n")
    wait(100ms)
    Service.refuse([])
    wait(1h)
    expect parcels() == ["1 1-1 age delivered", "2 2-2 age delivered", "3 3-4 age delivered"]
  })
}

test "records that arrive together go through a disk that has room for only one of them" {
  with_machine(() => {
    main_host().edit_disk(disk => disk.free_bytes = (64 << 10) + 14_000)
    record = "x".repeat(9999) + "\n"
    process = start_command("run spool --age 5s upload", piped_input: record.repeat(4))
    expect process.wait_for_exit(10m) == 0 and delivered_texts() == List.filled(4, record)
  })
}

test "on a full disk parcels are set aside, but leave half of the reserve" {
  with_machine(() => {
    _ = start_hanging(2, tries: 2)
    wait(500ms)
    kill()
    main_host().edit_disk(disk => disk.free_bytes = 0)
    Exec.register_once("upload", Script { code: 1 })
    Exec.register_once("upload", Script { steps: [:sleep(1s)], code: 1 })
    process = start_command("run spool --jobs 1 --max-tries 1 upload", piped_input: "")
    wait(500ms)
    main_host().edit_disk(disk => disk.free_bytes = 30_000)
    expect process.wait_for_exit(5s) == 3
    expect states()[..2] == [refused_state, "set aside: the disk had no room to note why"]
  })
}

expect ["x", "x".repeat(200), "é".repeat(100), "-\"a\" \\ ~\u{a0}"].all(is_reason)
expect not ["", "x".repeat(201), "é".repeat(101), "a\tb", "a\n", "\u{7f}", "\u{85}"].any(is_reason)

// Returns each try's number, range, checksum and text, as in "1 1-2 4d19c2a5 id,name\n1,a\n2,b\n".
fn labeled_batches() -> List<Text> {
  Service.batches().map(batch => {
    "{batch.number} {batch.first}-{batch.last} {batch.crc32} {batch.text}"
  })
}

test "each parcel begins with the header, which counts in its checksum but not toward --size" {
  with_machine(() => {
    command = "run spool --header id,name --size 8 --jobs 1 upload"
    expect run_command(command, input: "1,a\n2,b\n3,c\n") == CommandResult {}
    expect labeled_batches()
      == ["1 1-2 4d19c2a5 id,name\n1,a\n2,b\n", "2 3-3 7686fedd id,name\n3,c\n"]
    expect run_command("manifest spool").stdout.contains("\n1\t1\t2\t16\t4d19c2a5\t")
    expect states("--waiting") == ["complete through record 3 of 3, with 0 parcels waiting"]
    expect files_of(1).is_empty() and files_of(2).is_empty()
  })
}

test "a header has no escapes and may be over the size, and a line that equals it is a record" {
  with_machine(() => {
    command = "run spool --header 'näme\t\\n' --size 4 --jobs 1 upload"
    expect run_command(command, input: "a\n\nnäme\t\\n\nz") == CommandResult {}
    expect labeled_batches() == [
      "1 1-2 e32d551b näme\t\\n\na\n\n",
      "2 3-3 9aa5e274 näme\t\\n\nnäme\t\\n\n",
      "3 4-4 b50c7d6b näme\t\\n\nz",
    ]
  })
}

test "with no records, a header makes no parcel" {
  with_machine(() => {
    expect run_command("run spool --header id,name upload") == CommandResult {}
    expect Exec.calls.is_empty() and parcels().is_empty() and files_of(1).is_empty()
  })
}

test "a closed parcel keeps its header, or its lack of one, whatever the next run's is" {
  with_machine(() => {
    (first, second) = (each("", "old\n"), each("", "old\n", "newer\n"))
    Service.refuse([1])
    process = start_command("run spool --size 4 --max-tries 1 {header_option(first)} upload")
    process.type_text("a\nb\nc\n")
    wait(300ms)
    stop(process)
    power_loss()
    Service.refuse([])
    expect run_command("show spool 1").stdout == first + "a\nb\n"
    expect run_command("retry spool 1").exit_code == 0
    expect run_command("run spool {header_option(second)} upload", input: "d\n") == CommandResult {}
    expect sent(1) == List.filled(2, first + "a\nb\n")
    expect sent(2) == [first + "c\n"] and sent(3) == [second + "d\n"]
  })
}

test "a parcel that a crash left open, or a kept part, gets the header of the run that closes it" {
  with_machine(() => {
    (first, second) = (each("", "old\n"), each("", "old\n", "newer\n"))
    records = each("old\na\n", "half")
    if records == "half" {
      stop_after(records, header_option(first))
    } else {
      start_command("run spool {header_option(first)} upload").type_text(records)
      wait(100ms)
      kill()
    }

    expect run_command("run spool {header_option(second)} upload") == CommandResult {}
    expect sent(1) == [second + records]
    expect parcels() == ["1 1-{records.lines().size} recovery delivered"]
  })
}

test "a header that a crash left with no records is no parcel, and joins no later one" {
  with_machine(() => {
    write_file("spool/parcels/0000000001.header", "old\n")
    expect run_command("run spool upload", input: "a\n") == CommandResult {}
    expect delivered_texts() == ["a\n"]
  })
}

test "a parcel whose header is lost or changed is neither sent nor shown, and can be written off" {
  with_machine(() => {
    Service.refuse([1])
    _ = start_with("a\n", "--header id --max-tries 1")
    path = "spool/parcels/0000000001.header"
    if each(true, false) { write_file(path, "ID\n") } else { remove_file(path) }
    outcome = run_command("show spool 1")
    expect outcome.exit_code == 1 and outcome.stdout.is_empty()
    expect run_command("retry spool 1").exit_code == 0
    wait(2s)
    expect sent(1) == ["id\na\n"] and states()[0].contains("no longer has the bytes")
    expect run_command("write-off spool 1 --reason x").exit_code == 0 and files_of(1).is_empty()
  })
}

test "a parcel that has filled the disk closes with its header, which already has its room" {
  with_machine(() => {
    header = "h".repeat(99_999) + "\n"
    process = start_command("run spool --age 10s {header_option(header)} upload")
    process.type_text("a\n")
    wait(500ms)
    main_host().edit_disk(disk => disk.free_bytes = 0)
    if each(true, false) {
      kill()
      _ = start_command("run spool {header_option(header)} upload")
    }

    wait(11s)
    expect sent(1) == [header + "a\n"] and states()[0] == "delivered"
  })
}

test "on a full disk, a parcel that a crash left open gets a new header from the reserve" {
  with_machine(() => {
    start_filling(["a\n"])
    kill()
    main_host().edit_disk(disk => disk.free_bytes = 0)
    process = start_command("run spool --header id upload", piped_input: "")
    expect process.wait_for_exit(1m) == 0 and sent(1) == ["id\na\n"]
  })
}

test "a header that's larger than the reserve waits for room, while the backlog makes some" {
  with_machine(() => {
    (header, record) = ("h".repeat(99_999) + "\n", "x".repeat(199_999) + "\n")
    Service.refuse([1])
    start_command("run spool --size 100K upload").type_text(record + "a\n")
    wait(500ms)
    kill()
    main_host().edit_disk(disk => disk.free_bytes = 0)
    process = start_command("run spool {header_option(header)} upload", piped_input: "")
    wait(5s)
    expect process.stderr().contains("waiting for room on the disk") and stored(2) == "a\n"
    Service.refuse([])
    expect process.wait_for_exit(1m) == 0 and sent(2) == [header + "a\n"]
  })
}

// Runs with this header under faults, between two runs that have others.
fn check_change_to(header: Str) {
  with_machine(() => {
    leave_failed_and_open("--header '#old'")
    command = "run spool --size 4 {header_option(header)} upload"
    exit_code = ending_of(simulate(() => run_for_a_while(command, "d\n", 20s)))
    if each(true, false) { power_loss() }
    check_manifest()
    closed = parcels().size
    expect run_command("run spool --header '#last' upload").exit_code == 0

    // A run that was cut short may not have accepted its input.
    texts = delivered_texts()
    expect texts.size == 3 or (exit_code != 0 and texts.size == 2)
    expect texts[0] == "#old\na\nb\n"
    for at in 1..texts.size {
      expect texts[at] == "{if at < closed { header } else { "#last\n" }}{["c", "d"][at - 1]}\n"
    }

    // A power cut may bring back a delivered parcel's files, until the next run.
    expect run_command("run spool upload") == CommandResult {}
    for at in 0..3 { expect files_of(at + 1).is_empty() }
  })
}

test "whatever fails while the header changes, each parcel has one header and its own records" {
  set_time_limit(300s)
  check_change_to("#newer\n")
}

test "whatever fails once the header is dropped, each parcel has just the bytes that were told" {
  set_time_limit(300s)
  check_change_to("")
}

fn files_in(folder: Str) -> List<(Text, List<u8>)> {
  all_files()
    .filter_map((path, contents) => (copy try path.cut_text("{folder}/").1, copy contents))
    .sorted_by(((path, _)) => path[..])
}

// Leaves a spool named other, with a parcel that's set aside, one that waits and one that's open.
fn make_other_spool() {
  Exec.register_once("upload", Script { code: 65 })
  Exec.register_once("upload", Script { code: 1 })
  start_command("run other --size 4 --set-aside-on 65 upload").type_text("u\nv\nw\nx\ny\n")
  wait(500ms)
  kill()
}

fn swap_spools() {
  main_host().run_function(() => {
    io.rename("spool", "moved")
    io.rename("other", "spool")
  })
}

test "whenever another spool takes its name, a run leaves that one alone, says so and loses nothing" {
  set_time_limit(300s)
  with_machine(() => {
    make_other_spool()
    before = files_in("other")
    Service.refuse([2])
    process = start_command("run spool --size 4 --header '#' --max-tries 2 upload")
    wait(100ms)
    (_, swapped) = pause_at_each_operation(
      500,
      () => {
        process.type_text("a\nb\nc\nd\ne\n")
        wait(1400ms)
      },
      () => swap_spools(),
    )

    if swapped is none { return }
    expect process.wait_for_exit(10s) == 1 and files_in("spool") == before
    expect process.stderr().ends_with("parcels: the spool has been moved or replaced\n")

    Service.refuse([])
    expect run_command("retry moved --all").exit_code == 0
    expect run_command("run moved upload").exit_code == 0 and sent(1).size == 1
    for record in 1..=5 { expect Service.has_taken(record) }
  })
}

test "whenever another spool takes the name, a command or a starting run acts on just one of them" {
  set_time_limit(300s)
  with_machine(() => {
    set_first_aside()
    make_other_spool()
    (own, other) = (files_in("spool"), files_in("other"))
    command = each("retry spool --all", "write-off spool 1 --reason x", "run spool upload")
    (_, swapped) = pause_at_each_operation(300, () => run_command(command), () => swap_spools())

    if swapped is none { return }
    if files_in("spool") != other {
      expect files_in("moved") == own and sent(1).size == 1
      expect states()[0].starts_with(match command.cut(' ').0 {
        "retry" => "waiting"
        "write-off" => "written off"
        else => "set aside"
      })
    }
  })
}

// A disk that has room for only so many files, however small they are.
data FewFiles { most: Int }

fn FewFiles.is_full(self) -> Bool { main_host().edit_disk(disk => disk.files.size) >= @most }

FewFiles is Disk {
  forward open_like,
    open_to_change,
    open_above,
    save_target,
    draft_in_turn,
    draft_like,
    publish,
    copy_range,
    read_at,
    read_at_yielding,
    write_at,
    sync,
    sync_yielding,
    resize,
    reserve,
    truncate_and_reopen,
    size,
    stat_file,
    lock,
    is_locked,
    sync_parent,
    unlink,
    keep_open,
    free_space,
    close,
    real_path

  fn open(self, at: system.At, mode: system.OpenMode, access: system.FileAccess) -> Disk.open {
    is_new = mode is :open_or_create | :create_new and Fs.stat_path(at) is :failed(:missing)
    if is_new and @is_full() { :failed(:full) } else { Disk.open(at, mode, access) }
  }

  fn draft(
    self,
    folder: system.OpenFile,
    name: [u8],
    overwrite: system.Overwrite,
    mode: Int?,
  ) -> Disk.draft {
    if @is_full() { :failed(:full) } else { Disk.draft(folder, name, overwrite, mode) }
  }

  fn create_to_replace(
    self,
    folder: system.OpenFile,
    name: [u8],
    old_folder: system.OpenFile,
    old_name: [u8],
  ) -> Disk.create_to_replace {
    if @is_full() {
      :failed(:full)
    } else {
      Disk.create_to_replace(folder, name, old_folder, old_name)
    }
  }
}

pub fn with_room_for(most: Int, scene: fn()) {
  scenarios.run(
    () => with Disk = FewFiles { most } { main() },
    autostart: false,
    other_programs: _ => upload(),
    scene,
  )
}

// On the second disk, a spool with one parcel leaves no room for another file.
pub fn with_either_disk(scene: fn()) {
  if each(true, false) { with_machine(scene) } else { with_room_for(6, scene) }
}

// Leaves what an earlier version would: parcels that have nothing but their records.
fn write_old_backlog(count: Int) {
  write_file("spool/journal", List.filled_by(count, at => closed_line(at + 1)).join(""))
  for number in 1..=count { write_file(path_of(number, "records"), "a\n") }
}

test "an earlier version's parcels get room for their refusals before new input takes any" {
  with_room_for(20, () => {
    write_old_backlog(14)
    Service.refuse([11, 12, 13, 14])
    Service.slow_down(3s)
    process =
      start_command("run spool --size 1 --set-aside-on 1 upload", piped_input: "b\n".repeat(20))
    expect process.wait_for_exit(10m) == 3 and waiting_parcels() == [11, 12, 13, 14]
    expect states().last() == "complete through record 10 of 34, with 4 parcels waiting"
  })
}

test "a run that's waiting for that room can be stopped" {
  with_room_for(18, () => {
    write_old_backlog(14)
    Service.slow_down(1h)
    process = start_with("", "")
    wait(5s)
    process.signal(:term)
    expect process.wait_for_exit(10s) == 143 and waiting_parcels().size == 14
    expect process.stderr().contains("waiting for room")
      and not process.stderr().contains("parcels: \"spool")
  })
}

test "with no room for a file and no reserve, parcels that were set aside can still be dealt with" {
  with_room_for(9, () => {
    write_old_backlog(3)
    for name in ["lock", "turns"] { write_file("spool/{name}", "") }
    for number in 1..=3 { write_file("spool/parcels/000000000{number}.aside", "why") }
    for command in [
      "write-off spool 1 --reason x",
      "retry spool 2",
      "write-off spool 2 --reason y",
    ] {
      for at in all_files().size..9 { write_file("filler {command} {at}", "") }
      expect run_for_a_while(command).exit_code() == 0
    }

    expect states()[..3] == ["written off: x", "written off: y", "set aside: why"]
  })
}

type Pinch =
  | retry(EarlyParcel)
  | retry_all
  | write_off(EarlyParcel)
  | relent
  | crash
  | power_cut
  | start(sets_aside: Bool, Header)

type Pinches = List<Pinch> where it.size <= 10
type FileCount = Int where 10 <= it <= 20

test "however few files fit, each parcel gets its try and its outcome, and every command finishes" (
  most: FileCount,
  refusals: Refusals,
  first_sets_aside: Bool,
  pinches: Pinches,
) {
  set_time_limit(120s)
  with_room_for(most, () => {
    var refused = List.filled_by(200, at => at + 1).filter(n => refusals[(n - 1) % refusals.size])
    Service.refuse(refused)
    var running: Bool? = none  // Whether the run sets parcels aside, if there is one.
    var written_off = Set<Int>()
    for pinch in [Pinch.start(first_sets_aside, :absent)] + pinches {
      open = if pinch is :start(_, _) { [] } else { waiting_parcels() }
      put_back =
        open.filter(number => pinch == :retry_all or (pinch is :retry(only) and only == number))
      tries = put_back.map(number => sent(number).size)
      match pinch {
        :retry(number) | :write_off(number) => {
          name = if pinch is :retry(_) { "retry" } else { "write-off --reason é" }
          expect run_for_a_while("{name} spool {number}").exit_code()
            == if open.has(number) { 0 } else { 1 }
          if pinch is :write_off(_) and open.has(number) { written_off.add(number) }
        }
        :retry_all => expect run_for_a_while("retry spool --all").exit_code() == 0
        :relent => Service.refuse([])
        :crash | :power_cut => {
          if pinch is :crash { kill() } else { power_loss() }
          running = none
        }
        :start(sets_aside, header) => if running is none {
          policy = if sets_aside { "--set-aside-on 1" } else { "--pause 1h --max-pause 1h" }
          start_command("run spool --size 1 --jobs 2 {policy} {header_option(header.line)} upload")
            .type_text("a\n".repeat(10))
          running = sets_aside
        }
      }

      wait(15s)
      for at, number in put_back {
        expect sent(number).size == tries[at] + if running is none { 0 } else { 1 }
      }

      for at, state in states()[..parcels().size] {
        if written_off.has(at + 1) {
          expect state == "written off: é"
        } else if state.starts_with("waiting") {
          expect running is none or (running == false and not sent(at + 1).is_empty())
        } else {
          expect state == if Service.has_taken(at + 1) { "delivered" } else { refused_state }
        }
      }
    }
  })
}
