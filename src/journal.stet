// The journal has a line for each parcel that was closed and for each that was delivered. A line is
// the CRC-32 of an entry's JSON, a space, and that JSON.
import crc
import io
import json
import streams
import system
import ./layout
import ./ledger { Entry, Ledger }
import ./room
import ./spool { Spool }

// Something other than a crash has changed the spool.
pub data Damaged { problem: LogLine }

Damaged is Shown {
  fn text(self) -> LogLine { "the spool is damaged: {@problem}" }
}

fn checksum_of(text: [u8]) -> Text { Int(crc.crc32(0, text)).hex(8) }

fn encode(entry: Entry) -> Text {
  text = json.encode(entry)
  "{checksum_of(text)} {text}\n"
}

// Returns a line's JSON, or none if the line isn't whole.
fn checked_json(line: [u8]) -> [u8]? {
  (checksum, rest) = (try line.strip_suffix("\n")).cut(' ')
  text = try rest
  if checksum == checksum_of(text).bytes { text } else { none }
}

// Calls `visit` with each entry that begins before the offset `limit`, and its line number. Returns
// where the last one ends. A crash may have left junk after that, but never before an entry.
pub fn each_entry<E>(file: io.File, limit: Size, visit: fn(Entry, Int) fails E) -> Size {
  var lines = streams.LineReader.new(system.no_limit), end: Size = 0, first_junk: Int? = none
  while lines.at < limit and file.next_line(edit lines) {
    text = checked_json(lines.line_with_ending()) else {
      first_junk = first_junk else lines.number
      continue
    }

    if first_junk is some(line) { fail Damaged { problem: "journal line {line} is garbled" } }
    entry = json.decode_saved<Entry>(text) catch e {
      fail Damaged { problem: "journal line {lines.number} can't be read: {e}" }
    }

    visit(entry, lines.number)
    end = lines.at
  }

  end
}

// No entry's line is longer than this.
const longest_line = 256

// Fails unless a crash could have left `junk` bytes after the ledger's entries. Each entry is
// synced before the next is added, so only one can be torn: the open parcel's, or a waiting one's
// delivery.
pub fn check_torn_end(ledger: Ledger, junk: Int, has_open_parcel: Bool) {
  if junk <= 0 or (has_open_parcel and junk <= longest_line) { return }
  if ledger.waiting.any((_, parcel) => junk <= encode(:delivered(parcel.number)).size) { return }
  fail Damaged { problem: "the last {junk} bytes of the journal are garbled" }
}

// Returns what the journal adds up to, and where its last entry ends.
pub fn replay(file: io.File) -> (Ledger, Size) {
  var ledger = Ledger.new()
  size = file.size()
  end = each_entry(file, size, (entry, line) => if not ledger.apply(entry) {
    fail Damaged { problem: "journal line {line} doesn't follow from those before it" }
  })

  // Only a caller that has locked the spool can tell that no parcel is open.
  check_torn_end(ledger, size - end, has_open_parcel: true)
  (ledger, end)
}

// Readies the journal for a run, by cutting off any junk at its end. An entry that the last run
// wrote just before it was killed is made durable, since this run will act on it. `read` answers as
// `replay` does, and if it fails, nothing is changed.
pub fn recover<E>(spool: Spool, read: fn(io.File) -> (Ledger, Size) fails E) -> Ledger {
  var log = spool.top.open_appender(layout.journal)
  (ledger, end) = read(log.file)
  log.cut_to(end)
  log.sync()
  ledger
}

// Adds an entry durably. Tasks that call this at the same time take turns.
pub fn append(spool: Spool, entry: Entry) {
  claim if succeeds { io.Appender.sync returned _ }

  // What's synced is this entry's line, just once.
  claim before io.Appender.sync(log) { log.added == encode(entry).bytes }

  var log = spool.top.open_appender(layout.journal)

  // If a failed write left part of a line, an entry after it would be garbled too.
  if log.size > 0 and log.file.read_exact(log.size - 1, 1) is not some(['\n']) {
    fail log.file.error(:changed)
  }

  room.use_reserve_for(spool, () => log.add(encode(entry)))
  log.sync()
}
