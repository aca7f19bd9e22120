import clock

const pauses = Pauses { first: 1s, longest: 5s }

fn at(seconds: Int) -> MonotonicTime { clock.any_tick(seconds * 1000) }

fn parcel_numbered(number: Positive) -> Parcel {
  Parcel {
    number,
    first_record: number,
    last_record: number,
    bytes: 1,
    crc32: 0,
    closed_at: Moment.epoch(),
    closed_by: :size,
  }
}

fn Schedule.start(edit self, seconds: Int) -> Job {
  :start(job) = @next(at(seconds)) else panic("nothing is due")
  job
}

expect [0s, 1s, 2s, 4s, 5s].map(pause => next_pause(pause, pauses)) == [1s, 2s, 4s, 5s, 5s]

test "later parcels go ahead during a pause, and the retry then has its turn" {
  var schedule = Schedule.new(pauses, 4)
  for number in [2, 1] { schedule.add(parcel_numbered(number), at(0)) }
  expect schedule.back_off(schedule.start(0), at(0)) == 1s
  expect schedule.start(0).parcel.number == 2
  expect schedule.next(at(0)) == :wait(1s)
  schedule.add(parcel_numbered(3), at(2))
  expect schedule.start(2).parcel.number == 1 and schedule.start(2).parcel.number == 3
}

test "the work isn't over while a parcel is in progress, or more may come" {
  var schedule = Schedule.new(pauses, 4)
  expect schedule.next(at(0)) == :wait(forever)
  schedule.add(parcel_numbered(1), at(0))
  schedule.end_input()
  job = schedule.start(0)
  expect schedule.next(at(0)) == :wait(forever)
  schedule.finish(job)
  expect schedule.next(at(0)) == :all_done
}

test "retries leave the last courier free, until no fresh parcel can need it" {
  var schedule = Schedule.new(pauses, 2)
  for number in [1, 2] {
    schedule.add(parcel_numbered(number), at(0))
    _ = schedule.back_off(schedule.start(0), at(0))
  }

  expect schedule.start(1).parcel.number == 1 and schedule.next(at(1)) == :wait(forever)
  schedule.add(parcel_numbered(3), at(2))
  schedule.end_input()
  third = schedule.start(2)
  schedule.finish(third)
  expect third.parcel.number == 3 and schedule.start(2).parcel.number == 2
}
