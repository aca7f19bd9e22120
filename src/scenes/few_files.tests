// A disk that has no room for more files, where a parcel has to get by with its spare one.
import server/scenarios {
  CommandResult, kill, power_loss, remove_file, run_command, start_command, wait, write_file,
}
import ../main { with_machine, with_room_for }
import ./helpers/inputs { EarlyParcel, Header, Refusals }
import ./helpers/manifests { parcels, refused_state, states, waiting_parcels }
import ./helpers/runs { header_option, run_for_a_while, start_with }
import ./helpers/service { FakeService, Service, sent }
import ./helpers/spool_files { all_files, path_of, write_old_backlog }

with scenarios, Service = FakeService.new()

test "an earlier version's parcels get room for their refusals before new input takes any" {
  with_room_for(20, () => {
    write_old_backlog(14)
    Service.refuse([11, 12, 13, 14])
    Service.slow_down(3s)
    process =
      start_command("run spool --size 1 --set-aside-on 1 upload", piped_input: "b\n".repeat(20))
    expect process.wait_for_exit(10m) == 3 and waiting_parcels() == [11, 12, 13, 14]
    expect states().last() == "complete through record 10 of 34, with 4 parcels waiting"
  })
}

test "a run that's waiting for that room can be stopped" {
  with_room_for(18, () => {
    write_old_backlog(14)
    Service.slow_down(1h)
    process = start_with("", "")
    wait(5s)
    process.signal(:term)
    expect process.wait_for_exit(10s) == 143 and waiting_parcels().size == 14
    expect process.stderr().contains("waiting for room")
      and not process.stderr().contains("parcels: \"spool")
  })
}

test "with no room for a file and no reserve, parcels that were set aside can still be dealt with" {
  with_room_for(9, () => {
    write_old_backlog(3)
    for name in ["lock", "turns"] { write_file("spool/{name}", "") }
    for number in 1..=3 { write_file("spool/parcels/000000000{number}.aside", "why") }
    for command in [
      "write-off spool 1 --reason x",
      "retry spool 2",
      "write-off spool 2 --reason y",
    ] {
      for at in all_files().size..9 { write_file("filler {command} {at}", "") }
      expect run_for_a_while(command).exit_code() == 0
    }

    expect states()[..3] == ["written off: x", "written off: y", "set aside: why"]
  })
}

test "a file that has both a cause and a reason shows the one that its name calls for" {
  with_machine(() => {
    write_old_backlog(3)
    remove_file(path_of(1, "records"))
    write_file("spool/written_off.1", "the command exited with 65\0sent by hand")
    write_file(path_of(2, "aside"), "the command exited with 65\0never saved")
    write_file(path_of(3, "aside"), "")
    expect states() == [
      "written off: sent by hand",
      "set aside: the command exited with 65",
      "set aside: the disk had no room to note why",
      "settled through record 1, with 2 set aside and 1 written off",
      "complete through record 0 of 3, with 2 parcels waiting",
    ]
    expect run_command("retry spool 1")
      == CommandResult { exit_code: 1, stderr: "parcels: parcel 1 has been written off\n" }
  })
}

type Pinch =
  | retry(EarlyParcel)
  | retry_all
  | write_off(EarlyParcel)
  | relent
  | crash
  | power_cut
  | start(sets_aside: Bool, Header)

type Pinches = List<Pinch> where it.size <= 10
type FileCount = Int where 10 <= it <= 20

test "however few files fit, each parcel gets its try and its outcome, and every command finishes" (
  most: FileCount,
  refusals: Refusals,
  first_sets_aside: Bool,
  pinches: Pinches,
) {
  set_time_limit(120s)
  with_room_for(most, () => {
    var refused = List.filled_by(200, at => at + 1).filter(n => refusals[(n - 1) % refusals.size])
    Service.refuse(refused)
    var running: Bool? = none  // Whether the run sets parcels aside, if there is one.
    var written_off = Set<Int>()
    for pinch in [Pinch.start(first_sets_aside, :absent)] + pinches {
      open = if pinch is :start(_, _) { [] } else { waiting_parcels() }
      put_back =
        open.filter(number => pinch == :retry_all or (pinch is :retry(only) and only == number))
      tries = put_back.map(number => sent(number).size)
      match pinch {
        :retry(number) | :write_off(number) => {
          name = if pinch is :retry(_) { "retry" } else { "write-off --reason é" }
          expect run_for_a_while("{name} spool {number}").exit_code()
            == if open.has(number) { 0 } else { 1 }
          if pinch is :write_off(_) and open.has(number) { written_off.add(number) }
        }
        :retry_all => expect run_for_a_while("retry spool --all").exit_code() == 0
        :relent => Service.refuse([])
        :crash | :power_cut => {
          if pinch is :crash { kill() } else { power_loss() }
          running = none
        }
        :start(sets_aside, header) => if running is none {
          policy = if sets_aside { "--set-aside-on 1" } else { "--pause 1h --max-pause 1h" }
          start_command("run spool --size 1 --jobs 2 {policy} {header_option(header.line)} upload")
            .type_text("a\n".repeat(10))
          running = sets_aside
        }
      }

      wait(15s)
      for at, number in put_back {
        expect sent(number).size == tries[at] + if running is none { 0 } else { 1 }
      }

      for at, state in states()[..parcels().size] {
        if written_off.has(at + 1) {
          expect state == "written off: é"
        } else if state.starts_with("waiting") {
          expect running is none or (running == false and not sent(at + 1).is_empty())
        } else {
          expect state == if Service.has_taken(at + 1) { "delivered" } else { refused_state }
        }
      }
    }
  })
}
