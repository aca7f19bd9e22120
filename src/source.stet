// Tells whether two runs read the same pipe or socket.
import file_details
import io
import unix

// The numbers alone won't do. After a reboot they're given out afresh, and a named pipe that's made
// again often gets those of the one that it replaces.
pub data Source { device: Int, inode: Int, boot: Text?, created: Int? }

// Returns none if standard input is anything else, or the system won't say what it is.
pub fn of_stdin() -> Source? {
  found = try unless_hidden(() => file_details.metadata("/dev/stdin", follow: true))
  if found.kind is not :pipe | :socket { return none }
  Source {
    device: found.device,
    inode: found.inode,
    boot: unless_hidden(() => io.read_text("/proc/sys/kernel/random/boot_id")),
    created: if found.kind is :pipe { unless_hidden(pipe_created) } else { none },
  }
}

// Opening the pipe again takes nothing from it.
fn pipe_created() -> Int? {
  match FileInfo.id_of(io.open("/dev/stdin").into_handle()) {
    :ok(identity) => identity.created
    :unsupported => none
    :failed(reason) => fail io.error("/dev/stdin", reason)
  }
}

// A sandbox may hide /proc, and another user's pipe can't be opened.
fn unless_hidden<T: Owned>(look: fn() -> T? fails io.Error) -> T? {
  look() catch io.Error { reason: :missing | :denied, .. } { none }
}
