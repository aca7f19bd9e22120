// What the next run makes of a kill or a power cut, above all of the parcel that was open.
import server/scenarios {
  CommandResult, kill, main_host, power_loss, read_file, read_file_bytes, run_command,
  start_command, wait, write_file,
}
import ../main { with_machine }
import ./helpers/inputs { Piece, Pieces }
import ./helpers/manifests { check_manifest, delivered_texts, parcels }
import ./helpers/runs { ending_of, leave_failed_and_open, run_for_a_while, start_filling }
import ./helpers/service { FakeService, Service, sent }
import ./helpers/spool_files { stored }

with scenarios, Service = FakeService.new()

test "the open parcel survives a kill at once, and a power cut after a second" {
  with_machine(() => {
    start_filling(["a\n", "b\nhalf"])
    if each(true, false) {
      kill()
    } else {
      wait(1s)
      power_loss()
    }

    expect run_command("run spool upload", input: "c\n").exit_code == 0
    expect parcels() == ["1 1-2 recovery delivered", "2 3-3 end_of_input delivered"]
    expect sent(1) == ["a\nb\n"] and sent(2) == ["c\n"]
  })
}

test "junk that a power cut leaves in the open parcel never becomes a record" {
  with_machine(() => {
    start_filling(["a\n", "b\n"])
    kill()
    (left, kept) =
      each(("a\nb\nold\n", "a\nb\n"), ("a\nx\n", "a\n"), ("a\nb", "a\n"), ("x\nb\n", "c\n"))
    write_file("spool/parcels/0000000001.records", left)
    expect run_command("run spool upload", input: "c\n").exit_code == 0
    expect sent(1) == [kept]
  })
}

test "recovery removes what delivered and closed parcels left behind, and nothing else" {
  with_machine(() => {
    Service.refuse([2])
    start_command("run spool --size 4 upload").type_text("a\nb\nc\nd\ne\n")
    wait(500ms)
    kill()
    leftovers = [
      "0000000001.records", "0000000001.marks", "0000000001.failure", "0000000001.spare",
      "0000000002.marks", ".0000000002.aside.b5e459851b12dbbc.saving~",
    ]
    for name in leftovers { write_file("spool/parcels/{name}", "a\nb\n") }
    write_file("spool/parcels/0000000001.copy", "an operator's")

    Service.refuse([2, 3])
    _ = start_command("run spool upload")
    wait(500ms)
    expect parcels() == ["1 1-2 size delivered", "2 3-4 size waiting", "3 5-5 recovery waiting"]
    expect leftovers.all(name => read_file("spool/parcels/{name}") is none)
    expect stored(2) == "c\nd\n" and stored(3) == "e\n" and sent(1).size == 1
    expect read_file("spool/parcels/0000000001.copy") == "an operator's"
  })
}

fn dropped_message(bytes: Int, number: Int) -> Text {
  "parcels: dropped {bytes} bytes of parcel {number} that couldn't be verified\n"
}

test "recovery says how much of a damaged open parcel it has dropped, and carries on" {
  with_machine(() => {
    start_filling(["one\n", "two\n", "three\n", "four\n", "five\n"])
    kill()
    write_file("spool/parcels/0000000001.records", "one\ntwX\nthree\nfour\nfive\n")
    expect run_command("run spool upload", input: "new\n")
      == CommandResult { stderr: dropped_message(20, 1) }
    expect delivered_texts() == ["one\n", "new\n"]
  })
}

test "it says so too when it drops the whole parcel, whose number then goes to new input" {
  with_machine(() => {
    write_file("spool/journal", "")
    write_file("spool/parcels/0000000001.records", "lost\n")
    write_file("spool/parcels/0000000001.marks", "")
    expect run_command("run spool upload", input: "new\n")
      == CommandResult { stderr: dropped_message(5, 1) }
    expect delivered_texts() == ["new\n"]
  })
}

type Harm = unharmed | change(u8) | cut_to(u8) | add(Piece)

fn harm_file(path: Str, harm: Harm) -> List<u8> {
  var contents = read_file_bytes(path) else return []
  match harm {
    :unharmed => {}
    :change(at) => if not contents.is_empty() { contents[Int(at) % contents.size] ^= 0x40 }
    :cut_to(size) => contents.truncate(Int(size) % (contents.size + 1))
    :add(piece) => contents.extend(piece.text)
  }

  write_file(path, contents)
  contents
}

test "however the open parcel is damaged, each of its bytes is delivered or reported as dropped" (
  pieces: Pieces,
  to_records: Harm,
  to_marks: Harm,
  has_room_for_copy: Bool,
) {
  set_time_limit(120s)
  with_machine(() => {
    expect run_command("run spool upload", input: "closed\n").exit_code == 0
    start_filling(pieces.map(piece => piece.text))
    kill()
    found = harm_file("spool/parcels/0000000002.records", to_records)
    _ = harm_file("spool/parcels/0000000002.marks", to_marks)
    if not has_room_for_copy { main_host().edit_disk(disk => disk.free_bytes = 0) }

    outcome = run_command("run spool upload")
    kept = delivered_texts()[1..].join("")
    expect outcome.exit_code == 0 and found.starts_with(kept)
    expect outcome.stderr
      == if kept.size < found.size { dropped_message(found.size - kept.size, 2) } else { "" }
    expect run_command("run spool upload") == CommandResult {}
  })
}

test "whatever fails, no accepted record is lost, repeated or moved to another parcel" {
  set_time_limit(300s)
  with_machine(() => {
    leave_failed_and_open()
    process = simulate(() => run_for_a_while("run spool --size 4 upload", "d\ne\nf\n", 20s))

    // A run that's waiting for room, or for a child that hangs, ends once the fault has cleared.
    exit_code = ending_of(process)
    check_manifest()
    expect run_command("run spool upload", input: "z\n").exit_code == 0
    power_loss()

    // A run that was cut short may not have accepted all of its input.
    stream = delivered_texts().join("")
    expect stream == "a\nb\nc\nd\ne\nf\nz\n"
      or (exit_code != 0 and stream is "a\nb\nc\nd\ne\nz\n" | "a\nb\nc\nd\nz\n" | "a\nb\nc\nz\n")
  })
}
