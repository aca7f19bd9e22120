test "a stop cuts a try short if it interrupts it, or its signal kills the command" {
  cause = each(Undelivered.interrupted, Undelivered.killed(each(1, 2, 15)))
  expect setback_of(cause, is_stopping: true) == :cut_short
  expect setback_of(cause, is_stopping: false) == :other
}

expect setback_of(:killed(11), is_stopping: true) == :other
expect setback_of(:timed_out, is_stopping: true) == :other
expect setback_of(:unreadable(io.error("parcel", :canceled)), is_stopping: true) == :cut_short
expect setback_of(:unreadable(io.error("parcel", :missing)), is_stopping: true) == :other
