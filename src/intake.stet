// Reads standard input into parcels, and closes each one when its time or its size is up.
import crc
import tasks
import ./cutting { Instant, Splitter, ends_record }
import ./headers
import ./journal
import ./kept_part { KeptPart }
import ./ledger { Numbering, Parcel, Positive, Reason }
import ./open_parcel { OpenParcel }
import ./room
import ./schedule { Jobs }
import ./source { Source }
import ./spares
import ./spool { Spool }
import ./tally { Tally, records_in }

pub data Limits { max_bytes: Positive, max_age: Duration }

const chunk_bytes = 64 << 10

// A wait doesn't notice that the clock has been set, so it mustn't last long while a parcel is
// open.
const clock_check_interval = 1s

// A power cut loses about this much of the latest input, at most.
const sync_interval = 1s

// How long to go on reading after a cancel, and then how long to wait for the last record's end.
const wind_down_time = 1s

pub data InputFailed { reason: LogLine }

InputFailed is Shown {
  fn text(self) -> LogLine { "can't read standard input: {@reason}" }
}

// Whether the parcel's range counts just the records in `bytes`, while its size and checksum are
// those of the header followed by them.
spec fn is_label_for(parcel: Parcel, header: [u8], bytes: [u8]) -> Bool {
  parcel.last_record - parcel.first_record + 1 == records_in(bytes)
    and parcel.bytes == header.size + bytes.size
    and parcel.crc32 == crc.crc32_of(0, header + bytes)
}

spec fn fits(bytes: [u8], max_bytes: Int) -> Bool {
  bytes.size <= max_bytes or every at in 1..bytes.size { not ends_record(bytes, at) }
}

spec fn is_whole_lines(bytes: [u8]) -> Bool { bytes.is_empty() or bytes[bytes.size - 1] == '\n' }

// All that the function has read from standard input.
spec fn input() -> [u8] {
  Stdin.read.calls.flat_map(call => if call.result is some(:ok(chunk)) { chunk[..] } else { [] })
}

// `closed` has the records of each parcel that this run has closed.
type Intake {
  spool: read Spool,
  limits: Limits,
  header: List<u8>,
  numbering: Numbering,
  source: Source?,
  splitter: Splitter = Splitter.new(),
  open: OpenParcel? = none,
  has_input_ended: Bool = false,
  closed: ProofOnly<List<List<u8>>> = proof_only([]),
}
  // They're the latest parcels to be numbered, and each one's range counts the records in its
  // bytes.
  claim @closed.size <= @numbering.parcels and every at, bytes in @closed {
    is_label_for(@numbering.history[@numbering.parcels - @closed.size + at], @header, bytes)
  }

  claim if @open is some(open) {
    open.number == @numbering.parcels + 1 and open.tally.bytes > 0 and open.tally.header == @header
  }

  // A parcel is over the size only if it's a single record.
  claim if @open is some(open) { fits(open.tally.seen, @limits.max_bytes) }

spec fn Intake.open_bytes(self) -> [u8] {
  if @open is some(open) { open.tally.seen } else { [] }
}

spec fn Intake.accepted(self) -> [u8] { @closed.flat_map(bytes => bytes[..]) + @open_bytes() }

// Whether the open parcel, if there is one, may wait for more input.
spec fn Intake.is_at_rest(self) -> Bool {
  @open_bytes().size < @limits.max_bytes and is_whole_lines(@open_bytes())
}

spec fn Intake.taken(self) -> [u8] { @accepted() + @splitter.unfinished }

// Whether the function has saved what's left of a line, for the next parcel and from this source.
spec fn Intake.has_kept_the_rest(self) -> Bool {
  @splitter.unfinished.is_empty() or any kept_part.save(_, number, part) returned _ {
    number == @numbering.parcels + 1
      and part.bytes == @splitter.unfinished
      and part.source == @source
  }
}

// Returns once the input has ended or the task is canceled, and all that was read is in closed
// parcels, except for a line that a cancel leaves unfinished, which is kept for the next run. A
// cancel only ends the wait for input, and never interrupts work on the disk. Each parcel that it
// closes begins with `header`.
pub fn run(spool: Spool, limits: Limits, header: [u8], numbering: Numbering) {
  claim never uses Stdin except [Intake.read_all]
  claim never uses journal.append except [Intake.record]
  claim before Jobs.end_input() { Intake.read_all returned _ }

  // The first parcel follows on from `numbering`.
  claim before Intake.close_salvaged(started) { identical(started.numbering, numbering) }

  // A salvaged parcel already begins with any part that was kept for it. New input follows both.
  claim before Intake.take_up_part(_) { Intake.close_salvaged returned _ }
  claim before Intake.read_all(_) { Intake.take_up_part returned _ }

  var intake = Intake {
    spool,
    limits,
    header,
    numbering,
    source: tasks.uncanceled(forever, source.of_stdin),
  }

  tasks.uncanceled(forever, () => {
    intake.close_salvaged()
    intake.take_up_part()
  })

  spares.provide(spool)
  intake.read_all()
  Jobs.end_input()
}

fn Intake.close_salvaged(edit self) {
  proved require @open is none
  claim @open is none

  // Salvage rewrites or removes a parcel's files, so it's never given one that's closed.
  claim before open_parcel.salvage(_, number, _) { number == old @numbering.parcels + 1 }

  // Whatever header the last run left for the next parcel is replaced or removed.
  claim before headers.save(_, number, _) { number == old @numbering.parcels + 1 }
  claim before Intake.record(_, _, _) { last headers.save(header: old @header) returned _ }
  claim if succeeds { headers.save returned _ }

  number = @numbering.parcels + 1
  salvaged = room.wait_for(() => open_parcel.salvage(@spool, number, @header))
  tally = salvaged else return room.wait_for(() => headers.save(@spool, number, []))

  // It may be this parcel that has filled the disk, and then only its delivery would make room.
  room.use_reserve_for(@spool, () => headers.save(@spool, number, @header))
  @record(tally, :recovery)
}

// Starts the next parcel with the part of a line that a stop has kept, if there is one.
fn Intake.take_up_part(edit self) {
  proved require @open is none and @splitter.unfinished.is_empty()
  claim if succeeds { @open is none }

  // The part begins the input if its rest will follow, and is otherwise a parcel by itself.
  claim if succeeds {
    any kept_part.load(_, number) returned found {
      number == old @numbering.parcels + 1 and match found {
        none => identical(self, old self)
        some(part) => if part.goes_on_in(@source) {
          @splitter.unfinished == part.bytes and @closed == old @closed
        } else {
          @splitter.unfinished.is_empty() and @closed == old @closed + [part.bytes]
        }
      }
    }
  }

  part = kept_part.load(@spool, @numbering.parcels + 1) else return
  if part.goes_on_in(@source) {
    @splitter = Splitter.holding(part.bytes)
  } else {
    room.wait_for(() => @store(part.bytes))
    @close(:recovery)
  }
}

fn Intake.read_all(edit self) {
  proved require @open is none

  // No parcel ends partway through a line, unless the input has ended there.
  claim before Intake.record(intake, tally, _) {
    is_whole_lines(tally.seen) or intake.has_input_ended
  }

  // And only the input itself can say that it has. A cancel or a quiet spell doesn't.
  claim if succeeds and @has_input_ended and not old @has_input_ended {
    read_stdin returned :closed
  }

  // Every byte that's read goes into exactly one closed parcel, in order, or else is kept.
  claim if succeeds {
    @closed.flat_map(bytes => bytes[..]) + @splitter.unfinished == old @taken() + input()
  }

  claim if succeeds { @has_kept_the_rest() }

  while not @has_input_ended and tasks.yield_now() {
    invariant @taken() == old @taken() + input() and @is_at_rest()

    @read(chunk_bytes)
  }

  tasks.uncanceled(forever, () => {
    @wind_down()
    @finish()
  })
}

// Takes the last output of a service that's stopping too. If the service goes on, this stops
// between two records, so that the next run can take over the same pipe.
fn Intake.wind_down(edit self) {
  proved require @is_at_rest()
  claim if succeeds { @taken() == old @taken() + input() }
  claim if succeeds { @is_at_rest() }
  claim before Intake.record(_, tally, _) { is_whole_lines(tally.seen) }

  var deadline = Clock.monotonic() + wind_down_time
  while not @has_input_ended and Clock.monotonic() < deadline {
    invariant @taken() == old @taken() + input() and @is_at_rest()

    @read(chunk_bytes, deadline - Clock.monotonic())
  }

  deadline = Clock.monotonic() + wind_down_time
  while not @has_input_ended
      and not @splitter.unfinished.is_empty()
      and Clock.monotonic() < deadline {
    @read(1, deadline - Clock.monotonic())
  }
}

fn read_clocks() -> Instant { Instant { date: Clock.now(), steady: Clock.monotonic() } }

// Waits for input, but only until the open parcel needs attention.
fn Intake.read(edit self, max_bytes: Size, timeout: Duration = forever) {
  proved require @is_at_rest()
  claim if succeeds { @taken() == old @taken() + input() }
  claim if succeeds { @is_at_rest() }
  claim before Intake.record(_, tally, _) { is_whole_lines(tally.seen) }

  match read_stdin(max_bytes, min(timeout, @longest_wait())) {
    :ok(chunk) => tasks.uncanceled(forever, () => @take_in(chunk))
    :timed_out | :canceled => tasks.uncanceled(forever, () => @keep_time())
    :closed => @has_input_ended = true
    :failed(cause) => fail InputFailed { reason: "{cause}" }
    :malformed => fail InputFailed { reason: "the read broke off" }
  }
}

fn read_stdin(max_bytes: Size, timeout: Duration) -> Stdin.read {
  claim input() == if result is :ok(chunk) { chunk[..] } else { [] }

  tasks.limit_waits(timeout, () => Stdin.read(max_bytes))
}

fn Intake.take_in(edit self, chunk: [u8]) {
  proved require @is_at_rest()
  claim if succeeds { @taken() == old @taken() + chunk }
  claim if succeeds { @is_at_rest() }
  claim before Intake.record(_, tally, _) { is_whole_lines(tally.seen) }

  @accept(@splitter.add(chunk))
}

fn Intake.longest_wait(self) -> Duration {
  open = @open else return forever
  now = read_clocks()
  wait = min(cutting.time_left(open.opened, now, @limits.max_age), clock_check_interval)
  if open.unsynced_since is some(since) {
    min(wait, since + sync_interval - now.steady)
  } else {
    wait
  }
}

fn Intake.accept(edit self, records: [u8]) {
  proved require @is_at_rest()
  claim if succeeds { @accepted() == old @accepted() + records }

  // A parcel that reaches the size is closed at once.
  claim if succeeds { @open_bytes().size < @limits.max_bytes }

  // Whole lines are never cut.
  claim if succeeds and is_whole_lines(records) { is_whole_lines(@open_bytes()) }
  claim before Intake.record(_, tally, _) {
    if is_whole_lines(records) { is_whole_lines(tally.seen) }
  }

  claim before Intake.record(intake, _, _) { intake.has_input_ended == old @has_input_ended }
  claim identical(@splitter, old @splitter)

  // A disk that has no room for these records may have room for fewer.
  var rest = records, waiter = room.Waiter.new(), max_write: Positive = max(records.size, 1)
  loop {
    invariant @accepted() + rest == old @accepted() + records
    invariant @open_bytes().size < @limits.max_bytes
    invariant if is_whole_lines(records) { is_whole_lines(rest) and is_whole_lines(@open_bytes()) }

    // Time is kept while the disk is full too, since it may be the open parcel that has filled it.
    @keep_time()
    if rest.is_empty() { return }
    used = @open?.size() else 0
    offered = rest[..cutting.bytes_that_fit(rest, 0, max_write)]
    size = cutting.bytes_that_fit(offered, used, @limits.max_bytes)
    if size > 0 {
      @store(rest[..size]) catch e {
        waiter.pause_after(e)
        max_write = max(size / 2, 1)
        continue
      }
    }

    rest = rest[size..]
    if size < offered.size or used + size >= @limits.max_bytes { @close(:size) }
  }
}

// Adds records to the open parcel, or opens one with them. If it fails, it can be called again.
fn Intake.store(edit self, records: [u8]) {
  proved require not records.is_empty() and fits(@open_bytes() + records, @limits.max_bytes)
  claim @open_bytes() == if succeeds { old @open_bytes() + records } else { old @open_bytes() }
  claim @accepted() == if succeeds { old @accepted() + records } else { old @accepted() }

  // A closed parcel's file is never opened for writing.
  claim before OpenParcel.create(_, number, _, _) { number == old @numbering.parcels + 1 }
  claim before headers.save(_, number, header) {
    old @open is none and number == old @numbering.parcels + 1 and header == old @header
  }

  // The header is on disk before the parcel has any records.
  claim before OpenParcel.create(_, _, header, _) {
    header == old @header and (header.is_empty() or headers.save returned _)
  }

  // Records and headers never take the reserve's room.
  claim before OpenParcel.add(_, _) { room.restore_reserve returned _ }
  claim before headers.save(_, _, _) { room.restore_reserve returned _ }

  if edit @open is some(open) {
    room.restore_reserve(@spool)
    return open.add(records)
  }

  // The header takes its room now, so that a parcel that fills the disk can still be closed.
  if not @header.is_empty() {
    room.restore_reserve(@spool)
    headers.save(@spool, @numbering.parcels + 1, @header)
  }

  // Creating it waits for the disk, and a delivery may give up the reserve meanwhile.
  var fresh = OpenParcel.create(@spool, @numbering.parcels + 1, @header, read_clocks())
  room.restore_reserve(@spool)
  fresh.add(records)
  @open = fresh
}

fn Intake.finish(edit self) {
  proved require @is_at_rest()
  claim if succeeds { @taken() == old @taken() and @open is none }
  claim if succeeds { @has_kept_the_rest() }

  if @has_input_ended {
    @accept(@splitter.finish())
    @close(:end_of_input)
  } else {
    @close(:stop)
    room.wait_for(() => @keep_part())
  }
}

fn Intake.keep_part(self) {
  proved require @open is none
  claim if succeeds { @has_kept_the_rest() }

  // Like records, it never takes the reserve's room.
  claim before kept_part.save(_, _, _) { room.restore_reserve returned _ }

  if @splitter.unfinished.is_empty() { return }
  room.restore_reserve(@spool)
  part = KeptPart { bytes: @splitter.unfinished, source: @source }
  kept_part.save(@spool, @numbering.parcels + 1, part)
}

// Closes the open parcel, if there is one.
fn Intake.close(edit self, reason: Reason) {
  // The journal never names bytes that a power cut could take away.
  claim before journal.append(_, _) { OpenParcel.seal returned _ }

  // What it says of the parcel is true of the bytes that were written to that parcel's file.
  claim before journal.append(_, entry) {
    old @open is some(open)
      and entry is :closed(parcel)
      and parcel.number == open.number
      and is_label_for(parcel, old @header, open.tally.seen)
  }

  claim if succeeds {
    @open is none and match old @open {
      some(open) => @closed == old @closed + [open.tally.seen] and journal.append returned _
      none => @closed == old @closed
    }
  }

  open = @open.take() else return
  tally = open.seal()
  prove tally.header == @header
  @record(tally, reason)
}

// Gives a parcel its range. Its bytes have to be durable already.
fn Intake.record(edit self, tally: Tally, reason: Reason) {
  proved require @open is none and tally.header == @header
  claim @header == old @header
  claim @closed == old @closed + [tally.seen]

  claim before journal.append(_, entry) {
    entry is :closed(parcel)
      and parcel.number == old @numbering.parcels + 1
      and parcel.first_record == old @numbering.records + 1
      and is_label_for(parcel, old @header, tally.seen)
  }

  // No parcel is only a header.
  claim before journal.append(_, entry) {
    entry is :closed(parcel) and parcel.bytes > old @header.size
  }

  // No child hears of a parcel whose number or range a crash could still change.
  claim before Jobs.add(added, _) { journal.append(entry: :closed(added)) returned _ }

  // Until then, its marks and any kept part are needed to recover it. Its records stay.
  claim before Spool.remove(_, removed, part, _) {
    removed == old @numbering.parcels + 1 and part is :marks | :kept and journal.append returned _
  }

  // No parcel is journaled and then left out of the schedule.
  claim if succeeds { Jobs.add.calls.size == 1 and journal.append.calls.size == 1 }

  contents = tally.contents() else panic("a parcel is opened for its first record")
  parcel = @numbering.assign(contents, Clock.now(), reason)
  @closed = proof_only(@closed + [tally.seen])
  journal.append(@spool, :closed(parcel))
  @spool.remove(parcel.number, :marks)
  @spool.remove(parcel.number, :kept)
  Jobs.add(parcel, Clock.monotonic())
}

// Attends to the open parcel when its time has come.
fn Intake.keep_time(edit self) {
  claim if succeeds { @accepted() == old @accepted() and @taken() == old @taken() }
  claim if succeeds and old @is_at_rest() { @is_at_rest() }
  claim if succeeds { @open is none or @open_bytes() == old @open_bytes() }

  edit open = @open else return
  now = read_clocks()
  if cutting.expiry(open.opened, now, @limits.max_age) is some(reason) { return @close(reason) }
  if open.unsynced_since is some(since) and now.steady - since >= sync_interval { open.sync() }
}
