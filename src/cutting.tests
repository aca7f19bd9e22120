import clock

test "a record is held back until its newline comes" {
  var splitter = Splitter.new()
  expect splitter.add("a").is_empty() and splitter.add("b\r\n\nc") == "ab\r\n\n".bytes
  expect splitter.finish() == "c".bytes and splitter.finish().is_empty()
}

expect bytes_that_fit("ab\ncd\n", 0, 6) == 6
expect bytes_that_fit("ab\ncd\n", 1, 6) == 3
expect bytes_that_fit("ab\ncd\n", 4, 6) == 0
expect bytes_that_fit("ab\ncd\n", 0, 1) == 3
expect bytes_that_fit("abcd", 0, 1) == 4

fn at(date: Duration, steady: Duration) -> Instant {
  Instant { date: Moment.epoch() + date, steady: clock.any_tick(steady.ms()) }
}

test "a parcel expires at its age or at the end of the hour, whichever comes first" {
  opened = at(50m, 0s)
  expect time_left(opened, at(51m, 1m), 5m) == 4m and time_left(opened, at(51m, 1m), 1h) == 9m
  expect expiry(opened, at(55m - 1ms, 5m - 1ms), 5m) is none
  expect expiry(opened, at(55m, 5m), 5m) == :age
  expect expiry(opened, at(1h - 1ms, 10m), 1h) is none
  expect expiry(opened, at(1h, 10m), 1h) == :hour
}

test "setting the clock ends the hour only if it's set to another one" {
  expect expiry(at(90m, 0s), at(61m, 1s), 5m) is none
  expect expiry(at(90m, 0s), at(119m, 1s), 5m) is none
  expect expiry(at(90m, 0s), at(each(59m, 90m + 24h), 1s), 5m) == :hour
}
