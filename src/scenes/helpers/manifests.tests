// Reads the manifest, and checks it against the service and the disk.
import crc
import server/scenarios { read_file, run_command }
import ./service { Service }
import ./spool_files { stored }

pub const refused_state = "set aside: the command exited with 1"

// Returns each parcel's number, range, reason for closing and state, as in "1 1-2 size waiting".
pub fn parcels() -> List<Text> {
  manifest = run_command("manifest spool")
  expect manifest.exit_code == 0
  manifest.stdout.lines()[1..].filter_map(line => match line.split('\t').list() {
    [number, first, last, _, _, _, reason, state] =>
      "{number} {first}-{last} {reason} {state.cut(',').0}"
    else => none
  })
}

// Returns each parcel's state in full, and then the lines that follow the rows.
pub fn states(options: Str = "") -> List<Text> {
  manifest = run_command("manifest spool {options}")
  expect manifest.exit_code == 0
  manifest.stdout.lines()[1..].map(line => copy line.cut_last('\t').1 else line)
}

pub fn open_parcels() -> List<Int> {
  run_command("manifest spool --waiting").stdout
    .lines()
    .filter_map(line => line.cut('\t').0.to_int())
}

// In the tests that call this, a header begins with #, and no record does.
pub fn without_header(text: Str) -> Str {
  if text.starts_with("#") { text[text.find_or_end('\n') + 1..] } else { text }
}

// Checks what the service has against the manifest, and returns each parcel's text.
pub fn delivered_texts() -> List<Text> {
  var texts = List<Text>(), records = 0
  for at, row in parcels() {
    tries = Service.batches().filter(batch => batch.number == at + 1)
    text = tries.first()?.text else panic("parcel {at + 1} was never sent")
    (first, last) = (records + 1, records + without_header(text).lines().size)
    expect tries.all(batch => (batch.first, batch.last, batch.text) == (first, last, text))
    checksum = Int(crc.crc32(0, text)).hex(8)
    expect tries.all(batch => batch.bytes == text.size and batch.crc32 == checksum)
    expect row.starts_with("{at + 1} {first}-{last} ") and row.ends_with(" delivered")
    texts.push(text)
    records = last
  }

  expect Service.batches().all(batch => batch.number <= texts.size)
  texts
}

// Checks, at any moment, that the manifest promises no more than the service and the disk have.
pub fn check_manifest() {
  lines = run_command("manifest spool").stdout.lines()
  through = lines.last()?.words().get(3)?.to_int() else panic("the manifest has no summary")
  for record in 1..=through { expect Service.has_taken(record) }
  for line in lines[1..lines.size - 1] {
    columns = line.split('\t').list()
    [number, first, last, bytes] = columns[..4].filter_map(column => column.to_int()) else {
      panic("a row begins with four numbers")
    }

    expect Service.batches()
      .all(batch => batch.number != number or (batch.bytes, batch.crc32) == (bytes, columns[4]))
    if columns[7] == "delivered" {
      for record in first..=last { expect Service.has_taken(record) }
    } else {
      header = read_file("spool/parcels/{number.zero_pad(10)}.header") else ""
      expect through < first and stored(number)?.size == bytes - header.size
    }
  }
}
