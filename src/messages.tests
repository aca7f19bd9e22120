// The pipe here is a fake. test/unread_errors.py fills real streams.
import exec { FakeExec, FakeStreams, Scripts }
import system { FakeLog }

with Exec, Scripts = FakeExec.new(), Net = FakeStreams.new(), Log = FakeLog.new()

test "a message that didn't fit is finished, and then one line counts those that were dropped" {
  :ok(reader, writer) = Exec.pipe() else panic("there's no pipe")
  var outlet = Outlet { stream: writer.id() }, said = List<u8>()
  filler = ".".repeat((64 << 10) - each(0, 3))
  expect Net.write_some(writer, filler) == :sent(filler.size)

  outlet.say("first")
  (dropped, count) = each((1, "1 message"), (1200, "1200 messages"))
  for _ in 0..dropped { outlet.say("lost") }
  expect not outlet.catch_up()

  _ = Net.read_some(reader, edit said, 64 << 10)
  outlet.say("next")
  expect outlet.catch_up()
  _ = Net.read_some(reader, edit said, 64 << 10)
  expect said.utf8_lossy().strip_prefix(filler)
    == "first\nparcels: dropped {count} while standard error was full\nnext\n"
}
