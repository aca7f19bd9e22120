// The folder in which parcels wait, and the names of the files in it.
import file_details
import file_trees
import io

// The files that a parcel may have, by their endings.
pub type Part =
  | records  // its bytes, exactly as they arrived
  | header   // the line that goes before those, if it has one
  | marks    // while it's open, how to tell how many of those a crash has spared
  | kept     // until it's closed, the start of its first line, if a stop left that unfinished
  | failure  // when and why its last try failed, which only the manifest reads
  | aside    // while it's set aside, why
  | spare    // until it has a failure or is set aside, a file that keeps the room for that

// What the operator has ordered for a parcel. Each order is a file at the top of the spool, where a
// run can look often without listing its whole backlog.
pub type Order =
  | retry        // until a run has seen it
  | written_off  // for ever

// The folder stays open, and every file is reached through it. Its path is private, since that may
// come to name another spool.
pub type Spool { path: Path, pub readonly top: io.Folder }

pub data Moved {}

Moved is Shown {
  fn text(self) -> LogLine { "the spool has been moved or replaced" }
}

pub fn Spool.open_or_create(path: Path) -> Spool {
  spool = Spool { path, top: io.Folder.open_or_create(path) }
  spool.top.make_folders(spool.parcels())
  spool
}

// It's the journal that makes a folder a spool, so that's what a failure names.
pub fn Spool.open(path: Path) -> Spool {
  top = io.Folder.open_to_edit(path) catch e { fail io.error("{path}/journal", e.reason) }
  Spool { path, top }
}

// Fails unless the path still leads to this folder.
pub fn Spool.check_in_place(self) {
  named = file_details.metadata(@path, follow: true) catch e {
    if e.reason is :denied | :not_folder | :link { none } else { fail e }
  }

  if named?.is_same_file(file_details.metadata_of(@top)) != true { fail Moved {} }
}

// These return names within `top`.
pub fn Spool.journal(self) -> Str { "journal" }
pub fn Spool.reserve(self) -> Str { "reserve" }
pub fn Spool.turns(self) -> Str { "turns" }
pub fn Spool.parcels(self) -> Str { "parcels" }

pub fn Spool.file(self, number: Int, part: Part) -> Text {
  "{@parcels()}/{number.zero_pad(10)}.{part.name}"
}

pub fn Spool.order(self, number: Int, order: Order) -> Text { "{order.name}.{number}" }

pub fn Spool.read_if_there(self, number: Int, part: Part) -> List<u8>? {
  @top.read(@file(number, part)) catch io.Error { reason: :missing, .. } { none }
}

// Every removal of a parcel's file goes through here, so that claims can say which file it is.
pub fn Spool.remove(self, number: Int, part: Part, durable: Bool = false) {
  claim before Spool.remove_yielding(_, path) { path == @file(number, part) }
  claim if succeeds and durable { io.Folder.sync(path: @parcels()) returned _ }

  @remove_yielding(@file(number, part))
  if durable { @top.sync(@parcels()) }
}

// Other tasks run while this frees a large file. A folder's own `remove` would hold them up.
fn Spool.remove_yielding(self, path: Str) {
  claim before Fs.remove(at) { identical(at, @top.handle.below(path)) }

  match Fs.remove(@top.handle.below(path)) {
    :done | :failed(:missing) => {}
    :failed(reason) => fail @top.error(path, reason)
    :canceled => fail @top.error(path, :canceled)
    :timed_out => fail @top.error(path, :busy)
    :malformed => fail @top.error(path, :other)
  }
}

pub fn Spool.remove_request(self, number: Int) {
  claim before io.Folder.remove(_, path, _) { path == @order(number, :retry) }

  @top.remove(@order(number, :retry), durable: false)
}

pub fn Spool.remove_reserve(self) {
  claim before io.Folder.remove(_, path, _) { path == @reserve() }

  @top.remove(@reserve(), durable: false)
}

// Removes what a kill has left of the run's saves. The caller has the lock, so none is under way.
pub fn Spool.remove_unfinished(self) {
  for name in @names_in(@parcels()) {
    if file_trees.is_unfinished(name) { @top.remove("{@parcels()}/{name}", durable: false) }
  }
}

// Keeps other runs out of the spool until the result is dropped. Returns none if one has it
// already.
pub fn Spool.lock(self) -> io.File? {
  file = @top.open_to_write("lock", mode: 0o600, durable: false)
  file.lock(0s) catch io.Error { reason: :busy, .. } { return none }
  file
}

fn Spool.names_in(self, folder: Str) -> List<Text> {
  @top.list_names(folder) catch io.Error { reason: :missing, .. } { [] }
}

// Lists the files of all the parcels. Anything else in the folder is passed over.
pub fn Spool.list(self) -> List<(Int, Part)> {
  @names_in(@parcels()).filter_map(name => {
    (digits, ending) = name.cut('.')
    (try digits.parse_digits(10), try Part.from_name(try ending))
  })
}

// Lists the parcels that have this order, from the first on.
pub fn Spool.list_orders(self, order: Order) -> List<Int> {
  start = "{order.name}."
  @names_in("").filter_map(name => (try name.strip_prefix(start)).parse_digits(10)).sorted()
}
