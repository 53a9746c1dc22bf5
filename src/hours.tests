fn period(from: Str, to: Str) -> Period {
  Period {
    from: TimeOfDay.parse(from) else panic("bad time"),
    to: TimeOfDay.parse(to) else panic("bad time"),
  }
}

fn at(text: Str) -> Moment { time.parse("2027-{text}:00Z") else panic("bad time") }

fn day_shift(now: Str) -> Hours {
  Hours.upcoming([period("08:00", "12:00"), period("12:30", "16:30")], Zone.new_utc(), at(now))
}

test "working time stands still before the shift, during a break and afterward" {
  today = day_shift("01-06T07:00")
  times = ["07:00", "08:00", "12:00", "12:29", "13:00", "16:30", "23:00"].map(t => at("01-06T{t}"))
  expect times.map(now => today.worked_by(now) / 60) == [0, 0, 240, 240, 270, 480, 480]
  expect times.map(now => today.phase(now))
    == [:not_started, :working, :on_break, :on_break, :working, :over, :over]
  expect today.length() == 8 * 3600
}

test "the upcoming shift is today's until it ends" {
  expect day_shift("01-06T16:29").start() == at("01-06T08:00")
  expect day_shift("01-06T16:30").start() == at("01-07T08:00")
}

test "a night shift runs past midnight" {
  periods = [period("22:00", "01:00"), period("01:30", "06:00")]
  night = Hours.upcoming(periods, Zone.new_utc(), at(each("01-06T12:00", "01-07T03:00")))
  expect night.start() == at("01-06T22:00") and night.end() == at("01-07T06:00")
}

test "hours go by the local clock, even on the night that it changes" {
  berlin = zone.parse_posix("CET-1CEST,M3.5.0,M10.5.0/3") else panic("bad zone")
  periods = [period("22:00", "02:30"), period("03:00", "06:00")]
  night = Hours.upcoming(periods, berlin, at("03-27T12:00"))
  expect night.start() == at("03-27T21:00") and night.end() == at("03-28T04:00")
  expect night.length() == 7 * 3600
}

test "a time that the clocks repeat is taken the first time" {
  berlin = zone.parse_posix("CET-1CEST,M3.5.0,M10.5.0/3") else panic("bad zone")
  night = Hours.upcoming([period("22:00", "02:30")], berlin, at("10-30T12:00"))
  expect night.end() == at("10-31T00:30")
}

test "periods have to be in order, and not empty" {
  expect not fit_in_a_day([])
  expect not fit_in_a_day([period("08:00", "08:00")])
  expect not fit_in_a_day([period("08:00", "12:00"), period("11:00", "16:00")])
  expect fit_in_a_day([period("08:00", "12:00"), period("12:00", "16:00")])
}

type Gap = Int where 0 <= it <= 150
type Length = Int where 1 <= it <= 200
type Stretches = List<(Length, Gap)> where 1 <= it.size <= 4

// Minutes of work and of rest in turn, from any time of day, on a day when the clocks go forward,
// go back or stay.
test "working time is the minutes that the board calls working" (start: u16, stretches: Stretches) {
  var periods = List<Period>(), clock = Int(start)
  for (length, gap) in stretches {
    periods.push(Period { from: time_of_day(clock), to: time_of_day(clock + length) })
    clock += length + gap
  }

  berlin = zone.parse_posix("CET-1CEST,M3.5.0,M10.5.0/3") else panic("bad zone")
  for now in ["03-27T23:00", "10-30T23:00", "01-06T12:00"] {
    today = Hours.upcoming(periods, berlin, at(now))
    var worked = 0, moment = today.start() - 2m
    while moment < today.end() + 2m {
      expect today.worked_by(moment) == worked
      if today.phase(moment) is :working { worked += 60 }
      moment += 1m
    }

    expect today.length() == worked and today.end() > at(now) and today.are_in_order()
    if now == "01-06T12:00" {
      expect worked == 60 * stretches.sum(((length, _)) => Int(length))
    }
  }
}

fn time_of_day(minutes: Int) -> TimeOfDay {
  TimeOfDay.from_ms_since_midnight(minutes % 1440 * 60_000)
}

test "a time of day is found on either side of midnight, and across a change of the clocks" {
  berlin = zone.parse_posix("CET-1CEST,M3.5.0,M10.5.0/3") else panic("bad zone")
  night = Hours.upcoming([period("22:00", "06:00")], berlin, at("03-27T12:00"))
  for (minutes, utc) in [
    (22 * 60, "27T21:00"),
    (0, "27T23:00"),
    (150, "28T01:00"),
    (360, "28T04:00"),
  ] {
    expect night.moment_at(berlin, time_of_day(minutes)) == at("03-{utc}")
  }

  expect night.moment_at(berlin, time_of_day(each(22 * 60 - 1, 361))) is none
}

test "the minute in which a shift was begun stands for its start" {
  begun = at("01-06T08:05") + 20s
  late = day_shift("01-06T08:05").left_at(begun)
  expect [484, 485, 486].map(minutes => late.moment_at(Zone.new_utc(), time_of_day(minutes)))
    == [none, some(begun), some(at("01-06T08:06"))]
}
