// Reads and makes a spool's files behind the program's back.
import crc
import server/scenarios { main_host, read_file, write_file }

// A journal as it's saved, which later versions have to go on reading.
pub const saved_journal = embed "../../../test/three-parcels.journal"

fn journal_line(entry: Str) -> Text { "{Int(crc.crc32(0, entry)).hex(8)} {entry}\n" }

// The journal's line for a parcel that has just the record "a", as has each one before it.
pub fn closed_line(number: Int) -> Text {
  journal_line(
    `{"closed":{"number":N,"first_record":N,"last_record":N,"bytes":2,"crc32":3723141383,`.replace(
      "N",
      "{number}",
    ) + `"closed_at":"2027-03-01T09:00:00.125Z","closed_by":"age"}}`
  )
}

pub fn journal_text() -> Text { read_file("spool/journal") else panic("there's no journal") }

pub fn path_of(number: Int, ending: Str) -> Text { "spool/parcels/{number.zero_pad(10)}.{ending}" }

pub fn stored(number: Int) -> Text? { read_file(path_of(number, "records")) }

pub fn all_files() -> Map<Text, List<u8>> {
  var files = Map<Text, List<u8>>()
  main_host().edit_disk(disk => files = disk.files)
  files
}

pub fn files_of(number: Int) -> List<Text> {
  all_files().keys().filter(path => path.contains(path_of(number, "")))
}

// Leaves what an earlier version would: parcels that have nothing but their records.
pub fn write_old_backlog(count: Int) {
  write_file("spool/journal", List.filled_by(count, at => closed_line(at + 1)).join(""))
  for number in 1..=count { write_file(path_of(number, "records"), "a\n") }
}
