// A run has its spool to itself, and changes no other, even one that takes its name.
import exec { Script }
import io
import server/scenarios { CommandResult, kill, main_host, run_command, start_command, wait }
import ../main { with_machine }
import ./helpers/manifests { states }
import ./helpers/runs { pause_at_each_operation, set_first_aside }
import ./helpers/service { FakeService, Service, sent }
import ./helpers/spool_files { all_files }

with scenarios, Service = FakeService.new()

test "a second run is kept out of the spool" {
  with_machine(() => {
    _ = start_command("run spool upload")
    wait(1s)
    expect run_command("run spool upload", input: "a\n")
      == CommandResult { exit_code: 1, stderr: "parcels: another run is using this spool\n" }
  })
}

fn files_in(folder: Str) -> List<(Text, List<u8>)> {
  all_files()
    .filter_map((path, contents) => (copy try path.cut_text("{folder}/").1, copy contents))
    .sorted_by(((path, _)) => path[..])
}

// Leaves a spool named other, with a parcel that's set aside, one that waits and one that's open.
fn make_other_spool() {
  Exec.register_once("upload", Script { code: 65 })
  Exec.register_once("upload", Script { code: 1 })
  start_command("run other --size 4 --set-aside-on 65 upload").type_text("u\nv\nw\nx\ny\n")
  wait(500ms)
  kill()
}

fn swap_spools() {
  main_host().run_function(() => {
    io.rename("spool", "moved")
    io.rename("other", "spool")
  })
}

test "whenever another spool takes its name, a run leaves that one alone, says so and loses nothing" {
  set_time_limit(300s)
  with_machine(() => {
    make_other_spool()
    before = files_in("other")
    Service.refuse([2])
    process = start_command("run spool --size 4 --header '#' --max-tries 2 upload")
    wait(100ms)
    (_, swapped) = pause_at_each_operation(
      500,
      () => {
        process.type_text("a\nb\nc\nd\ne\n")
        wait(1400ms)
      },
      () => swap_spools(),
    )

    if swapped is none { return }
    expect process.wait_for_exit(10s) == 1 and files_in("spool") == before
    expect process.stderr().ends_with("parcels: the spool has been moved or replaced\n")

    Service.refuse([])
    expect run_command("retry moved --all").exit_code == 0
    expect run_command("run moved upload").exit_code == 0 and sent(1).size == 1
    for record in 1..=5 { expect Service.has_taken(record) }
  })
}

test "whenever another spool takes the name, a command or a starting run acts on just one of them" {
  set_time_limit(300s)
  with_machine(() => {
    set_first_aside()
    make_other_spool()
    (own, other) = (files_in("spool"), files_in("other"))
    command = each("retry spool --all", "write-off spool 1 --reason x", "run spool upload")
    (_, swapped) = pause_at_each_operation(300, () => run_command(command), () => swap_spools())

    if swapped is none { return }
    if files_in("spool") != other {
      expect files_in("moved") == own and sent(1).size == 1
      expect states()[0].starts_with(match command.cut(' ').0 {
        "retry" => "waiting"
        "write-off" => "written off"
        else => "set aside"
      })
    }
  })
}
