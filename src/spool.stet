// The folder in which parcels wait.
import file_details
import file_trees
import io
import ./layout { Order, Part }

// The folder stays open, and every file is reached through it. Its path is private, since that may
// come to name another spool.
pub type Spool { path: Path, pub readonly top: io.Folder }

pub data Moved {}

pub Moved is Shown {
  fn text(self) -> LogLine { "the spool has been moved or replaced" }
}

pub fn Spool.open_or_create(path: Path) -> Spool {
  spool = Spool { path, top: io.Folder.open_or_create(path) }
  spool.top.make_folders(layout.parcels)
  spool
}

// It's the journal that makes a folder a spool, so that's what a failure names.
pub fn Spool.open(path: Path) -> Spool {
  top = io.Folder.open_to_edit(path) catch e { fail io.error("{path}/journal", e.reason) }
  Spool { path, top }
}

// Whether the path no longer leads to this folder.
pub fn Spool.has_moved(self) -> Bool {
  named = file_details.metadata(@path, follow: true) catch e {
    if e.reason is :denied | :not_folder | :link { none } else { fail e }
  }

  named?.is_same_file(file_details.metadata_of(@top)) != true
}

pub fn Spool.check_in_place(self) {
  if @has_moved() { fail Moved {} }
}

pub fn Spool.read_if_there(self, number: Int, part: Part) -> List<u8>? {
  @top.read(layout.file(number, part)) catch io.Error { reason: :missing, .. } { none }
}

// Every removal of a parcel's file goes through here, so that claims can say which file it is.
pub fn Spool.remove(self, number: Int, part: Part, durable: Bool = false) {
  claim before Spool.remove_yielding(_, path) { path == layout.file(number, part) }
  claim if succeeds and durable { io.Folder.sync(path: layout.parcels) returned _ }

  @remove_yielding(layout.file(number, part))
  if durable { @top.sync(layout.parcels) }
}

// Other tasks run while this frees a large file. A folder's own `remove` would hold them up.
fn Spool.remove_yielding(self, path: Str) {
  claim before Fs.remove(at) { identical(at, @top.handle.below(path)) }

  match Fs.remove(@top.handle.below(path)) {
    :done | :failed(:missing) => {}
    :failed(reason) => fail @top.error(path, reason)
    :canceled => fail @top.error(path, :canceled)
    :timed_out => fail @top.error(path, :busy)
    :malformed => fail @top.error(path, :other)
  }
}

pub fn Spool.remove_request(self, number: Int) {
  claim before io.Folder.remove(_, path, _) { path == layout.order(number, :retry) }

  @top.remove(layout.order(number, :retry), durable: false)
}

pub fn Spool.remove_reserve(self) {
  claim before io.Folder.remove(_, path, _) { path == layout.reserve }

  @top.remove(layout.reserve, durable: false)
}

// Removes what a kill has left of the run's saves. The caller has the lock, so none is under way.
pub fn Spool.remove_unfinished(self) {
  for name in @names_in(layout.parcels) {
    if file_trees.is_unfinished(name) { @top.remove("{layout.parcels}/{name}", durable: false) }
  }
}

// Keeps other runs out of the spool until the result is dropped. Returns none if one has it
// already.
pub fn Spool.lock(self) -> io.File? {
  file = @top.open_to_write(layout.lock, mode: 0o600, durable: false)
  file.lock(0s) catch io.Error { reason: :busy, .. } { return none }
  file
}

fn Spool.names_in(self, folder: Str) -> List<Text> {
  @top.list_names(folder) catch io.Error { reason: :missing, .. } { [] }
}

// Lists the files of all the parcels. Anything else in the folder is passed over.
pub fn Spool.list(self) -> List<(Int, Part)> {
  @names_in(layout.parcels).filter_map(name => {
    (digits, ending) = name.cut('.')
    (try digits.parse_digits(10), try Part.from_name(try ending))
  })
}

// Lists the parcels that have this order, from the first on.
pub fn Spool.list_orders(self, order: Order) -> List<Int> {
  start = "{order.name}."
  @names_in("").filter_map(name => (try name.strip_prefix(start)).parse_digits(10)).sorted()
}
