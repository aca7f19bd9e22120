// Starts runs and commands, and brings them to the states that tests begin from.
import exec { Script }
import sim
import server/scenarios { HostProcess, kill, run_command, start_command, wait }
import ./service { FakeService, Service }

with scenarios, Service = FakeService.new()

pub fn header_option(header: Str) -> Text {
  if header.is_empty() { "" } else { "--header {header.trim()}" }
}

// Starts a run whose input stays open, with a parcel for each line, and waits for their first
// tries.
pub fn start_with(lines: Str, options: Str) -> HostProcess {
  process = start_command("run spool --size 1 {options} upload")
  process.type_text(lines)
  wait(300ms)
  process
}

// Starts a run that has an open parcel, and gives it each piece in a read of its own.
pub fn start_filling(pieces: [Str]) {
  process = start_command("run spool upload")
  for piece in pieces {
    process.type_text(piece)
    wait(100ms)
  }
}

// Starts a run whose next `tries` children hang, and gives it a parcel for each of its jobs.
pub fn start_hanging(jobs: Int, tries: Int) -> HostProcess {
  for _ in 0..tries {
    Exec.register_once("upload", Script { steps: [:sleep(24h)] })
  }

  process = start_command("run spool --size 2 --jobs {jobs} --timeout 30s upload")
  process.type_text("a\n".repeat(jobs))
  process
}

// Sends a run SIGTERM, and checks that it ends by that.
pub fn stop(process: HostProcess) {
  process.signal(:term)
  expect process.wait_for_exit(10s) == 143
}

// Starts a run, gives it `text`, and stops it while its input is still open.
pub fn stop_after(text: Str, options: Str = "") {
  process = start_command("run spool {options} upload")
  process.type_text(text)
  wait(100ms)
  stop(process)
}

// Leaves a spool whose parcel 1 is set aside, after one try.
pub fn set_first_aside() {
  Service.refuse([1])
  expect run_command("run spool --max-tries 1 upload", input: "a\n").exit_code == 3
  Service.refuse([])
}

// Leaves a spool with a parcel that has failed, "a\nb\n", and one that's open, "c\n".
pub fn leave_failed_and_open(options: Str = "") {
  Service.refuse([1])
  start_command("run spool --size 4 {options} upload").type_text("a\nb\nc\n")
  wait(1500ms)
  kill()
  Service.refuse([])
}

// Gives a command a while. One that's waiting for room ends only once the fault has cleared.
pub fn run_for_a_while(arguments: Str, input: Str = "", time: Duration = 5s) -> HostProcess {
  process = start_command(arguments, piped_input: input)
  _ = process.wait_for_exit(time)
  process
}

pub fn ending_of(process: HostProcess) -> Int {
  process.wait_for_exit(1h) else panic("it never ended")
}

// Repeats the test for each file operation that's made during `work`, which has to be fewer than
// `limit`. The programs pause there while `meanwhile` runs. Its result is none in the repeats in
// which `work` ended first.
pub fn pause_at_each_operation<A, B>(
  limit: Int,
  work: concurrent fn() -> A,
  meanwhile: concurrent fn() -> B,
) -> (A, B?) {
  operation = each(1..=limit)
  results = sim.pause_at_file_operation(operation, 1h, work, _ => meanwhile())
  if operation == limit { expect results.1 is none }  // So no operation was left out.
  results
}
