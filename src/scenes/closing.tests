// When a parcel closes, and which number and records it gets.
import server/scenarios { CommandResult, move_clock, run_command, start_command, wait }
import ../main { with_machine }
import ./helpers/inputs { Header, Pieces, SmallSize }
import ./helpers/manifests { delivered_texts, parcels }
import ./helpers/models { model }
import ./helpers/runs { header_option }
import ./helpers/service { FakeService, Service, sent }

with scenarios, Service = FakeService.new()

test "a parcel closes at its size, and only a single record can take it over" {
  with_machine(() => {
    expect run_command("run spool --size 4 upload", input: "a\nb\nc\nlong one\nd\ne")
      == CommandResult {}
    expect parcels() == [
      "1 1-2 size delivered",
      "2 3-3 size delivered",
      "3 4-4 size delivered",
      "4 5-6 end_of_input delivered",
    ]
    expect sent(3) == ["long one\n"] and sent(4) == ["d\ne"]
  })
}

test "a parcel closes at its age, without the record that's still arriving" {
  with_machine(() => {
    process = start_command("run spool --age 10s upload")
    wait(30s)
    process.type_text("a\n")
    wait(9s)
    process.type_text("b\nhalf")
    expect parcels().is_empty()
    wait(2s)
    expect parcels() == ["1 1-2 age delivered"] and sent(1) == ["a\nb\n"]
    wait(30s)
    expect parcels().size == 1
  })
}

test "a parcel closes at the end of the hour, even if the clock jumps there" {
  with_machine(() => {
    process = start_command("run spool --age 2h upload")
    move_clock(59m)
    process.type_text("a\n")
    wait(50s)
    expect parcels().is_empty()
    wait(11s)
    process.type_text("b\n")
    expect parcels() == ["1 1-1 hour delivered"]
    wait(1s)
    move_clock(each(-1h, 1h))
    wait(2s)
    expect parcels() == ["1 1-1 hour delivered", "2 2-2 hour delivered"]
  })
}

test "the next run carries on the numbers, and an empty input makes no parcel" {
  with_machine(() => {
    for input in ["a\nb\n", "", "c\n"] {
      expect run_command("run spool upload", input: input).exit_code == 0
    }

    expect parcels() == ["1 1-2 end_of_input delivered", "2 3-3 end_of_input delivered"]
  })
}

test "the parcels match a simple model, however the input is split" (
  pieces: Pieces,
  size: SmallSize,
  header: Header,
) {
  with_machine(() => {
    process = start_command("run spool --size {size} {header_option(header.line)} upload")
    for piece in pieces {
      process.type_text(piece.text)
      wait(50ms)
    }

    process.close_input()
    expect process.wait_for_exit(1m) == 0
    expect delivered_texts()
      == model(pieces.map(piece => piece.text).join(""), size).map(text => "{header.line}{text}")
  })
}
