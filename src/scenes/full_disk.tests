// A disk that has no room for more bytes.
import exec { Script }
import server/scenarios {
  kill, main_host, power_loss, read_file, run_command, start_command, wait, write_file,
}
import ../main { with_machine }
import ./helpers/manifests { delivered_texts, parcels, refused_state, states }
import ./helpers/runs { start_filling, start_hanging }
import ./helpers/service { FakeService, Service, sent }
import ./helpers/spool_files { stored }

with scenarios, Service = FakeService.new()

test "a full disk holds the input back, and deliveries make room for the rest" {
  with_machine(() => {
    Service.refuse(List.filled_by(12, at => at + 1))
    input = List.filled_by(12, at => "{at}".pad_end(9999, '.') + "\n")
    process = start_command("run spool --size 10000 upload")
    process.type_text(input[0])
    wait(500ms)
    main_host().edit_disk(disk => disk.free_bytes = 35_000)
    for record in input[1..] { process.type_text(record) }
    process.close_input()
    wait(5s)
    expect process.stderr().contains("waiting for room on the disk") and parcels().size < 12

    // Not even the journal has any room now.
    main_host().edit_disk(disk => disk.free_bytes = 0)
    Service.refuse([])
    expect process.wait_for_exit(1m) == 0
    for at, record in input { expect sent(at + 1).last() == record }
  })
}

test "records that arrive together go through a disk that has room for only one of them" {
  with_machine(() => {
    main_host().edit_disk(disk => disk.free_bytes = (64 << 10) + 14_000)
    record = "x".repeat(9999) + "\n"
    process = start_command("run spool --age 5s upload", piped_input: record.repeat(4))
    expect process.wait_for_exit(10m) == 0 and delivered_texts() == List.filled(4, record)
  })
}

test "a parcel that has filled the disk by itself still closes at its age, and makes room" {
  with_machine(() => {
    record = "x".repeat(99_999) + "\n"
    process = start_command("run spool --age 10s upload")
    process.type_text(record)
    wait(500ms)
    main_host().edit_disk(disk => disk.free_bytes = 1000)
    process.type_text(record[50_000..])
    process.close_input()
    expect process.wait_for_exit(1m) == 0
    expect delivered_texts() == [record, record[50_000..]]
    expect parcels()[0] == "1 1-1 age delivered"
  })
}

test "a parcel that a crash left open is delivered, though the disk has no room for a copy of it" {
  with_machine(() => {
    record = "x".repeat(99_999) + "\n"
    start_filling([record])
    kill()
    main_host().edit_disk(disk => disk.free_bytes = 1000)
    expect start_command("run spool upload", piped_input: "a\n").wait_for_exit(1h) == 0
    expect delivered_texts() == [record, "a\n"]
  })
}

test "with no room for a copy, the open parcel still loses its junk and survives a power cut" {
  with_machine(() => {
    record = "x".repeat(99_999) + "\n"
    Service.refuse([1])
    start_filling([record])
    kill()
    write_file("spool/parcels/0000000001.records", record + "half a write")
    main_host().edit_disk(disk => disk.free_bytes = 1000)
    _ = start_command("run spool upload")
    wait(500ms)
    power_loss()
    expect parcels() == ["1 1-1 recovery waiting"] and stored(1) == record
  })
}

test "the disk's reserve is made again if a power cut has emptied it" {
  with_machine(() => {
    write_file("spool/reserve", "")
    expect run_command("run spool upload", input: "a\n").exit_code == 0
    expect read_file("spool/reserve")?.size == 64 << 10
  })
}

test "the open parcel doesn't take the room that the reserve has given up" {
  with_machine(() => {
    Service.refuse([1, 2])
    process = start_command("run spool --age 10s --max-pause 1s upload")
    for record in ["a\n", "b\n"] {
      process.type_text(record)
      wait(11s)
    }

    process.type_text("c\n")
    wait(100ms)
    main_host().edit_disk(disk => disk.free_bytes = 0)
    Service.refuse([2])
    wait(2s)
    expect parcels() == ["1 1-1 age delivered", "2 2-2 age waiting"]

    // With its mark of 20 bytes, this is just enough to fill the disk again.
    var free = 0
    main_host().edit_disk(disk => free = disk.free_bytes)
    process.type_text("x".repeat(free - 21) + "\n")
    wait(100ms)
    Service.refuse([])
    wait(1h)
    expect parcels() == ["1 1-1 age delivered", "2 2-2 age delivered", "3 3-4 age delivered"]
  })
}

test "on a full disk parcels are set aside, but leave half of the reserve" {
  with_machine(() => {
    _ = start_hanging(2, tries: 2)
    wait(500ms)
    kill()
    main_host().edit_disk(disk => disk.free_bytes = 0)
    Exec.register_once("upload", Script { code: 1 })
    Exec.register_once("upload", Script { steps: [:sleep(1s)], code: 1 })
    process = start_command("run spool --jobs 1 --max-tries 1 upload", piped_input: "")
    wait(500ms)
    main_host().edit_disk(disk => disk.free_bytes = 30_000)
    expect process.wait_for_exit(5s) == 3
    expect states()[..2] == [refused_state, "set aside: the disk had no room to note why"]
  })
}

type Strain = long_record | outage | relent | pause | crash
type Strains = List<Strain> where it.size <= 12
type RecordsOfRoom = Int where 1 <= it <= 4

test "on a disk with room for a record, every run gets its work done once the service is back" (
  strains: Strains,
  room: RecordsOfRoom,
) {
  set_time_limit(120s)
  with_machine(() => {
    // The reserve and the journal have room besides.
    main_host().edit_disk(disk => disk.free_bytes = (64 << 10) + 4000 + room * 10_000)
    command = "run spool --age 5s --max-pause 2s upload"
    var process = start_command(command)
    for strain in strains {
      match strain {
        :long_record => process.type_text("x".repeat(9999) + "\n")
        :outage => Service.refuse(List.filled_by(12, at => at + 1))
        :relent => Service.refuse([])
        :pause => wait(5s)
        :crash => {
          kill()
          process = start_command(command)
        }
      }

      wait(200ms)
    }

    Service.refuse([])
    process.close_input()
    expect process.wait_for_exit(10m) == 0
    expect delivered_texts().all(text => text.size % 10_000 == 0)
  })
}
