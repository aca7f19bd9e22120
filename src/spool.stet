// The folder in which parcels wait, and the names of the files in it.
import io

// The files that a parcel may have, by their endings.
pub type Part =
  | records  // its bytes, exactly as they arrived
  | header   // the line that goes before those, if it has one
  | marks    // while it's open, how to tell how many of those a crash has spared
  | kept     // until it's closed, the start of its first line, if a stop left that unfinished
  | failure  // when and why its last try failed, which only the manifest reads
  | aside    // while it's set aside, why

// What the operator has ordered for a parcel. Each order is a file at the top of the spool, where a
// run can look often without listing its whole backlog.
pub type Order =
  | retry        // until a run has seen it
  | written_off  // for ever

pub type Spool { pub readonly top: Path }

pub fn Spool.at(top: Path) -> Spool { Spool { top } }

pub fn Spool.journal(self) -> Path { "{@top}/journal" }
pub fn Spool.reserve(self) -> Path { "{@top}/reserve" }
pub fn Spool.turns(self) -> Path { "{@top}/turns" }
pub fn Spool.parcels(self) -> Path { "{@top}/parcels" }

pub fn Spool.file(self, number: Int, part: Part) -> Path {
  name = "{number.zero_pad(10)}.{part.name}"
  "{@parcels()}/{name}"
}

pub fn Spool.order(self, number: Int, order: Order) -> Path {
  name = "{order.name}.{number}"
  "{@top}/{name}"
}

// Every removal of a parcel's file goes through here, so that claims can say which file it is.
pub fn Spool.remove(self, number: Int, part: Part, durable: Bool = false) {
  claim before io.remove(path, _) { identical(path, @file(number, part)) }

  io.remove(@file(number, part), durable: durable)
}

pub fn Spool.remove_request(self, number: Int) {
  claim before io.remove(path, _) { identical(path, @order(number, :retry)) }

  io.remove(@order(number, :retry), durable: false)
}

pub fn Spool.remove_reserve(self) {
  claim before io.remove(path, _) { identical(path, @reserve()) }

  io.remove(@reserve(), durable: false)
}

// Makes the spool if it's missing, and keeps other runs out of it until the result is dropped.
// Returns none if one has it already.
pub fn Spool.lock(self) -> io.Lock? {
  io.make_folders(@top)
  io.make_folders(@parcels())
  io.lock("{@top}/lock", 0s) catch io.Error { reason: :busy, .. } { return none }
}

fn names_in(folder: Path) -> List<Text> {
  io.list_names(folder) catch io.Error { reason: :missing, .. } { [] }
}

// Lists the files of all the parcels. Anything else in the folder is passed over.
pub fn Spool.list(self) -> List<(Int, Part)> {
  names_in(@parcels()).filter_map(name => {
    (digits, ending) = name.cut('.')
    (try digits.parse_digits(10), try Part.from_name(try ending))
  })
}

// Lists the parcels that have this order, from the first on.
pub fn Spool.list_orders(self, order: Order) -> List<Int> {
  start = "{order.name}."
  names_in(@top).filter_map(name => (try name.strip_prefix(start)).parse_digits(10)).sorted()
}
