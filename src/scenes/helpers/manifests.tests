// Reads the manifest, and checks it against the service and the disk.
import crc
import server/scenarios { read_file, run_command }
import ./service { Service }
import ./spool_files { path_of, stored }

pub const refused_state = "set aside: the command exited with 1"

data Row {
  number: Int,
  first: Int,
  last: Int,
  bytes: Int,
  crc32: Text,
  closed_by: Text,
  state: Text,
}

// `totals` are the lines that follow the rows.
data Manifest { rows: List<Row>, totals: List<Text> }

fn parse_row(line: Str) -> Row {
  [number, first, last, bytes, crc32, _, closed_by, state] = line.split('\t').list() else {
    panic("a row has eight columns")
  }

  Row {
    number: parse_number(number),
    first: parse_number(first),
    last: parse_number(last),
    bytes: parse_number(bytes),
    crc32,
    closed_by,
    state,
  }
}

fn parse_number(digits: Str?) -> Int { digits?.to_int() else panic("a number is missing") }

fn read_manifest(options: Str = "") -> Manifest {
  outcome = run_command("manifest spool {options}")
  expect outcome.exit_code == 0
  lines = outcome.stdout.lines()[1..]
  count = lines.count(line => line.has('\t'))
  Manifest { rows: lines[..count].map(parse_row), totals: lines[count..].map(line => copy line) }
}

// Returns each parcel's number, range, reason for closing and state, as in "1 1-2 size waiting".
pub fn parcels() -> List<Text> {
  read_manifest().rows.map(row => {
    "{row.number} {row.first}-{row.last} {row.closed_by} {row.state.cut(',').0}"
  })
}

// Returns each parcel's state in full, and then the lines that follow the rows.
pub fn states(options: Str = "") -> List<Text> {
  Manifest { rows, totals } = read_manifest(options)
  rows.map(row => row.state) + totals
}

// Returns the numbers of the parcels that are waiting or set aside.
pub fn waiting_parcels() -> List<Int> { read_manifest("--waiting").rows.map(row => row.number) }

// In the tests that call this, a header begins with #, and no record does.
pub fn without_header(text: Str) -> Str {
  if text.starts_with("#") { text[text.find_or_end('\n') + 1..] } else { text }
}

// Checks what the service has against the manifest, and returns each parcel's text.
pub fn delivered_texts() -> List<Text> {
  var texts = List<Text>(), records = 0
  for at, row in parcels() {
    tries = Service.batches().filter(batch => batch.number == at + 1)
    text = tries.first()?.text else panic("parcel {at + 1} was never sent")
    (first, last) = (records + 1, records + without_header(text).lines().size)
    expect tries.all(batch => (batch.first, batch.last, batch.text) == (first, last, text))
    checksum = Int(crc.crc32(0, text)).hex(8)
    expect tries.all(batch => batch.bytes == text.size and batch.crc32 == checksum)
    expect row.starts_with("{at + 1} {first}-{last} ") and row.ends_with(" delivered")
    texts.push(text)
    records = last
  }

  expect Service.batches().all(batch => batch.number <= texts.size)
  texts
}

// Checks, at any moment, that the manifest promises no more than the service and the disk have.
pub fn check_manifest() {
  Manifest { rows, totals } = read_manifest()
  [summary] = totals else panic("only the summary follows the rows")
  through = parse_number(summary.words().get(3))
  for record in 1..=through { expect Service.has_taken(record) }
  for Row { number, first, last, bytes, crc32, state, .. } in rows {
    expect Service.batches()
      .all(batch => batch.number != number or (batch.bytes, batch.crc32) == (bytes, crc32))
    if state == "delivered" {
      for record in first..=last { expect Service.has_taken(record) }
    } else {
      header = read_file(path_of(number, "header")) else ""
      expect through < first and stored(number)?.size == bytes - header.size
    }
  }
}
