// The far end of the command `upload`, which is what the runs in these tests deliver to.
import io
import tasks

// It notes each batch, and refuses the parcels in `refused`.
pub shared port Service = FakeService { receive, refuse, batches, has_taken, slow_down, delay }

pub type FakeService {
  received: List<Batch> = [],
  refused: List<Int> = [],
  taken: Set<Int> = Set(),
  slowness: Duration = 0s,
}

pub data Batch {
  number: Int,
  first: Int,
  last: Int,
  bytes: Int,
  crc32: Text,
  text: Text,
  at: MonotonicTime,
}

pub fn FakeService.new() -> FakeService { FakeService {} }

pub fn FakeService.receive(edit self, batch: Batch) -> Bool {
  @received.push(batch)
  if @refused.has(batch.number) { return false }
  for record in batch.first..=batch.last { @taken.add(record) }
  true
}

pub fn FakeService.refuse(edit self, numbers: List<Int>) { @refused = numbers }
pub fn FakeService.slow_down(edit self, delay: Duration) { @slowness = delay }
pub fn FakeService.delay(self) -> Duration { @slowness }
pub fn FakeService.batches(self) -> List<Batch> { @received }
pub fn FakeService.has_taken(self, record: Int) -> Bool { @taken.has(record) }

fn variable(name: Literal) -> Int { Env.get(name)?.to_int() else panic("{name} isn't a number") }

pub fn upload() -> u8 {
  bytes = io.read_stdin() catch _ { return 2 }
  if Service.delay() > 0s { _ = tasks.sleep(Service.delay()) }
  batch = Batch {
    number: variable("PARCEL_NUMBER"),
    first: variable("PARCEL_FIRST_RECORD"),
    last: variable("PARCEL_LAST_RECORD"),
    bytes: variable("PARCEL_BYTES"),
    crc32: copy Str(Env.get("PARCEL_CRC32") else panic("PARCEL_CRC32 isn't set")),
    text: bytes.utf8_lossy(),
    at: Clock.monotonic(),
  }

  if Service.receive(batch) { 0 } else { 1 }
}

// Returns the text of each try at this parcel.
pub fn sent(number: Int) -> List<Text> {
  Service.batches().filter(batch => batch.number == number).map(batch => batch.text)
}
