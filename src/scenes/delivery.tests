// Tries that fail or hang, and the retries that follow them.
import exec { Script }
import server/scenarios {
  CommandResult, kill, power_loss, remove_file, run_command, start_command, wait, write_file,
}
import ../main { with_machine }
import ./helpers/inputs { EarlyParcel, FewJobs, Header }
import ./helpers/manifests { check_manifest, delivered_texts, parcels, without_header }
import ./helpers/runs { header_option, start_hanging, stop }
import ./helpers/service { FakeService, Service, sent }
import ./helpers/spool_files { stored }

with scenarios, Service = FakeService.new()

test "a failed parcel is retried with growing pauses, while later ones go ahead" {
  with_machine(() => {
    Service.refuse([2])
    process = start_command("run spool --size 2 --jobs 1 --max-pause 4s upload")
    process.type_text("a\nb\nc\n")
    wait(5s)
    process.type_text("d\n")
    process.close_input()
    wait(7s)
    expect parcels() == [
      "1 1-1 size delivered",
      "2 2-2 size waiting",
      "3 3-3 size delivered",
      "4 4-4 size delivered",
    ]
    expect run_command("manifest spool").stdout.contains("complete through record 1 of 4")
    expect stored(1) is none and stored(2) == "b\n"

    Service.refuse([])
    expect process.wait_for_exit(5s) == 0
    times = Service.batches().filter(batch => batch.number == 2).map(batch => batch.at)
    pauses = List.filled_by(times.size - 1, at => (times[at + 1] - times[at]).seconds())
    expect pauses == [1, 2, 4, 4, 4]
    expect sent(2).all(text => text == "b\n") and stored(2) is none
    expect run_command("manifest spool").stdout.contains("complete through record 4 of 4")
  })
}

test "even with a single job, a parcel that has failed is overtaken" {
  with_machine(() => {
    Exec.register_once("upload", Script { steps: [:read_to_end], code: 7 })
    expect run_command("run spool --size 1 --jobs 1 --pause 2s upload", input: "a\nb\nc\n")
      == CommandResult {
        stderr: "parcels: parcel 1 failed: the command exited with 7; trying again in 2s\n",
      }

    expect Service.batches().map(batch => batch.text) == ["b\n", "c\n", "a\n"]
  })
}

test "the next run retries a parcel with the same number and bytes, whatever its own options" {
  with_machine(() => {
    Service.refuse([1])
    start_command("run spool --size 4 upload").type_text("a\nb\nc\nd\n")
    wait(500ms)
    power_loss()
    Service.refuse([])
    expect run_command("run spool --size 1 upload").exit_code == 0
    expect sent(1) == ["a\nb\n", "a\nb\n"] and sent(2) == ["c\nd\n"]
  })
}

test "a parcel whose file is damaged waits until it's restored, and others go ahead" {
  with_machine(() => {
    Service.refuse([1])
    process = start_command("run spool --size 2 upload")
    process.type_text("a\n")
    wait(500ms)
    path = "spool/parcels/0000000001.records"
    if each(true, false) { write_file(path, "x\n") } else { remove_file(path) }
    Service.refuse([])
    process.type_text("b\n")
    process.close_input()
    wait(5s)
    expect parcels() == ["1 1-1 size waiting", "2 2-2 size delivered"]
    write_file(path, "a\n")
    expect process.wait_for_exit(1m) == 0 and sent(1) == ["a\n", "a\n"]
  })
}

test "a child that hangs holds up neither the input nor the other parcels" {
  with_machine(() => {
    Exec.register_once("upload", Script { steps: [:sleep(24h)] })
    process = start_command("run spool --size 2 --timeout 30s upload")
    process.type_text("a\nb\n")
    process.close_input()
    wait(1s)
    expect parcels() == ["1 1-1 size waiting", "2 2-2 size delivered"]
    expect process.wait_for_exit(1m) == 0 and sent(1) == ["a\n"]
    expect process.stderr()
      == "parcels: parcel 1 failed: the command took too long; trying again in 1s\n"
  })
}

test "first tries that hang in every job hold up the next parcel until their timeout, but no input" {
  with_machine(() => {
    jobs = each(1, 4)
    process = start_hanging(jobs, tries: jobs)
    process.type_text("b\n")
    wait(29s)
    expect parcels().size == jobs + 1 and sent(jobs + 1).is_empty()
    wait(1500ms)
    expect sent(jobs + 1) == ["b\n"]
  })
}

test "retries that hang leave a job for later parcels, and all get their turn" {
  with_machine(() => {
    jobs = each(2, 4)
    process = start_hanging(jobs, tries: 2 * jobs - 1)
    wait(35s)
    process.type_text("b\n")
    wait(500ms)
    expect sent(jobs + 1) == ["b\n"] and Service.batches().size == 1
    wait(30s)
    expect delivered_texts().size == jobs + 1
  })
}

test "with a single job, a retry that hangs holds up the next parcel until its timeout" {
  with_machine(() => {
    process = start_hanging(1, tries: 2)
    wait(35s)
    process.type_text("b\n")
    wait(25s)
    expect parcels().size == 2 and sent(2).is_empty()
    wait(1500ms)
    expect sent(2) == ["b\n"]
  })
}

type Event =
  | record
  | refuse(EarlyParcel)
  | relent
  | hang
  | pause
  | crash(Header)
  | power_cut(Header)
  | stop(Header)

type Events = List<Event> where it.size <= 16

test "through failures and restarts, the manifest is true, and a run ends with all delivered" (
  events: Events,
  jobs: FewJobs,
  first_header: Header,
) {
  set_time_limit(120s)
  with_machine(() => {
    command = "run spool --size 4 --jobs {jobs} --timeout 3s --max-pause 4s upload"
    var process = start_command("{command} {header_option(first_header.line)}")
    var header = first_header, closed_with = List<Header>(), input = "", refused = List<Int>()
    wait(100ms)
    for at, event in events {
      match event {
        :record => {
          record = "{Char(u8(Int('a') + at))}\n"
          process.type_text(record)
          input.add(record)
        }
        :refuse(number) => refused.push(number)
        :relent => refused.clear()
        :hang => Exec.register_once("upload", Script { steps: [:sleep(24h)] })
        :pause => wait(3s)
        :crash(_) => kill()
        :power_cut(_) => power_loss()
        :stop(_) => stop(process)
      }

      Service.refuse(refused)
      if event is :crash(next) | :power_cut(next) | :stop(next) {
        closed_with.grow_to(parcels().size, header)
        header = next
        process = start_command("{command} {header_option(header.line)}")
      }

      // This is long enough for a record to be synced.
      wait(1200ms)
      check_manifest()
    }

    Service.refuse([])
    process.close_input()
    expect process.wait_for_exit(10m) == 0
    texts = delivered_texts()
    expect texts.map(text => copy without_header(text)).join("") == input
    check_manifest()

    // Each parcel has the header of the run that closed it.
    closed_with.grow_to(texts.size, header)
    for at, text in texts {
      expect text == "{closed_with[at].line}{without_header(text)}"
    }
  })
}
