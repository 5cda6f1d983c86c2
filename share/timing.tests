fn on_day(number: Int) -> Moment { Moment.epoch() + day * number }

test "a day that has begun is used" {
  block = Period { starts: on_day(10), days: 5 }
  expect block.unused_days(each(on_day(0), on_day(10))) == 5
  expect block.unused_days(on_day(10) + 1ms) == 4
  expect block.unused_days(on_day(14)) == 1
  expect block.unused_days(each(on_day(14) + 1ms, on_day(15), on_day(900_000))) == 0
}

test "with no blocks, a proposal is clear the moment that its notice ends" {
  schedule = Schedule { notice: Period { starts: on_day(0), days: 7 }, blocks: [] }
  expect schedule.stage(on_day(7) - 1ms) is :notice
  expect schedule.stage(on_day(7)) is :clear and schedule.clear_at() == on_day(7)
}

test "a short block doesn't shorten the notice period" {
  schedule = Schedule {
    notice: Period { starts: on_day(0), days: 7 },
    blocks: [Period { starts: on_day(1), days: 2 }],
  }

  expect schedule.stage(on_day(2)) is :blocked
  expect schedule.stage(on_day(3)) is :notice and schedule.clear_at() == on_day(7)
}

test "the block that ends last decides, even if it began first" {
  schedule = Schedule {
    notice: Period { starts: on_day(0), days: 7 },
    blocks: [Period { starts: on_day(1), days: 12 }, Period { starts: on_day(6), days: 3 }],
  }

  expect schedule.stage(on_day(13) - 1ms) is :blocked
  expect schedule.stage(on_day(13)) is :clear and schedule.clear_at() == on_day(13)
}

fn quarter_at(timestamp: Str) -> Quarter {
  Quarter.at(time.parse(timestamp) else panic("not a time"))
}

test "a quarter turns at midnight in UTC" {
  expect quarter_at("2027-03-31T23:59:59Z").label() == "2027 Q1"
  expect quarter_at("2027-03-31T20:00:00-04:00").label() == "2027 Q2"
  expect quarter_at("2027-12-31T23:59:59Z").label() == "2027 Q4"
  expect quarter_at("2028-01-01T00:00:00Z").label() == "2028 Q1"
  expect "{quarter_at("2027-07-01T00:00:00Z").last_day()}" == "2027-09-30"
}
