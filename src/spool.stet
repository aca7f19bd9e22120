// The folder in which parcels wait, and the names of the files in it.
import io

// The files that a parcel may have, by their endings.
pub type Part =
  | records  // its bytes, exactly as they arrived
  | marks    // while it's open, how to tell how many of those a crash has spared
  | kept     // until it's closed, the start of its first line, if a stop left that unfinished
  | failure  // when and why its last try failed, which only the manifest reads
  | aside    // while it's set aside, why

pub type Spool { top: Path }

pub fn Spool.at(top: Path) -> Spool { Spool { top } }

pub fn Spool.journal(self) -> Path { "{@top}/journal" }
pub fn Spool.reserve(self) -> Path { "{@top}/reserve" }
pub fn Spool.parcels(self) -> Path { "{@top}/parcels" }

pub fn Spool.file(self, number: Int, part: Part) -> Path {
  name = "{number.zero_pad(10)}.{part.name}"
  "{@parcels()}/{name}"
}

// Every removal of a parcel's file goes through here, so that claims can say which file it is.
pub fn Spool.remove(self, number: Int, part: Part, durable: Bool = false) {
  claim before io.remove(path, _) { identical(path, @file(number, part)) }

  io.remove(@file(number, part), durable: durable)
}

pub fn Spool.remove_reserve(self) {
  claim before io.remove(path, _) { identical(path, @reserve()) }

  io.remove(@reserve(), durable: false)
}

// Makes the spool if it's missing, and keeps other runs out of it until the result is dropped.
// Returns none if one has it already.
pub fn Spool.lock(self) -> io.Lock? {
  io.make_folders(@top)
  io.make_folders(@parcels())
  io.lock("{@top}/lock", 0s) catch io.Error { reason: :busy, .. } { return none }
}

// Lists the files of all the parcels. Anything else in the folder is passed over.
pub fn Spool.list(self) -> List<(Int, Part)> {
  io.list_names(@parcels()).filter_map(name => {
    (digits, ending) = name.cut('.')
    (try digits.parse_digits(10), try Part.from_name(try ending))
  })
}
