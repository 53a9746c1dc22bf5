// A shift's working hours. Everything else measures working time, so a break costs nobody any pace.
import time { TimeOfDay }
import zone { LocalTime, Zone }
import ./bundle { Seconds }

const day = 24h

// A stretch of work by the wall clock. The gaps between periods are breaks.
pub data Period { from: TimeOfDay, to: TimeOfDay }

// A period on a particular day.
pub data Span { from: Moment, to: Moment } where from <= to

pub data Hours { spans: List<Span> } where spans.size > 0

pub type Phase = not_started | working | on_break | over

// True if there's at least one period, and they follow one another within a day.
pub fn fit_in_a_day(periods: [Period]) -> Bool {
  times = since_midnight(periods)
  [(start, _), ..] = times else return false
  times.all(((from, to)) => from < to and to - start < day)
}

// Returns each period as times since the first one's midnight. A time that's earlier than the one
// before it is on the next day, as on a night shift.
fn since_midnight(periods: [Period]) -> List<(Duration, Duration)> {
  var times = List<(Duration, Duration)>(), latest = 0s
  for period in periods {
    from = first_after(latest, period.from)
    latest = first_after(from, period.to)
    times.push((from, latest))
  }

  times
}

fn first_after(earliest: Duration, time_of_day: TimeOfDay) -> Duration {
  earliest + Duration.from_ms((time_of_day.ms_since_midnight() - earliest.ms()).floor_mod(day.ms()))
}

// Returns the shift that's under way at `now`, or else the next one.
pub fn Hours.upcoming(periods: [Period], local: Zone, now: Moment) -> Hours {
  require fit_in_a_day(periods)

  today = midnight_before(local, now)
  var days = -1
  loop {
    spans = since_midnight(periods).map(((from, to)) => Span {
      from: moment(local, today, day * days + from),
      to: moment(local, today, day * days + to),
    })

    hours = Hours { spans }
    if hours.end() > now { return hours }
    days += 1
  }
}

fn midnight_before(local: Zone, now: Moment) -> LocalTime {
  LocalTime { date: local.to_local(now).date, time: TimeOfDay.from_ms_since_midnight(0) }
}

// A time that the clocks repeat is taken the first time, and one that they skip when they change.
fn moment(local: Zone, midnight: LocalTime, offset: Duration) -> Moment {
  match local.to_moment(midnight.plus(offset) else panic("the date is out of range")) {
    :unique(at) | :ambiguous(at, _) => at
    :skipped(a, b) => local.next_change(min(a, b)) else panic("the clocks change in a gap")
  }
}

// Returns the hours that are still to come at `now`.
pub fn Hours.left_at(self, now: Moment) -> Hours {
  require now < @end()

  claim result.worked_by(now) == 0

  left = @spans.filter(span => span.to > now)
  Hours { spans: left.map(span => Span { from: max(span.from, now), to: span.to }) }
}

pub fn Hours.are_in_order(self) -> Bool {
  @spans.flat_map(span => [span.from, span.to]).is_sorted()
}

pub fn Hours.start(self) -> Moment { @spans[0].from }

pub fn Hours.end(self) -> Moment { @spans[@spans.size - 1].to }

// Returns when the local clock reads `time_of_day`, if that's from the shift's start to its end.
// One that was begun late starts partway through a minute, and that minute stands for its start.
pub fn Hours.moment_at(self, local: Zone, time_of_day: TimeOfDay) -> Moment? {
  first_day = midnight_before(local, @start())
  for days in 0..=1 {
    at = moment(local, first_day, day * days + Duration.from_ms(time_of_day.ms_since_midnight()))
    if @start() - 1m < at <= @end() { return max(at, @start()) }
  }

  none
}

// The working time from the start of the shift until `now`.
pub fn Hours.worked_by(self, now: Moment) -> Seconds {
  claim result == @spans.sum(span => worked_in(span, now))

  @spans.sum(span => max(min(now, span.to) - span.from, 0s).seconds())
}

spec fn worked_in(span: Span, now: Moment) -> Int {
  if now <= span.from {
    0
  } else if now < span.to {
    (now - span.from).seconds()
  } else {
    (span.to - span.from).seconds()
  }
}

// No working time passes before the shift, during a break or afterward.
pub proof fn breaks_take_no_time(hours: Hours, from: Moment, to: Moment) {
  require from <= to, every span in hours.spans { span.to <= from or to <= span.from }

  claim hours.worked_by(to) == hours.worked_by(from)
}

pub proof fn working_time_never_runs_backward(hours: Hours, from: Moment, to: Moment) {
  require from <= to

  claim hours.worked_by(from) <= hours.worked_by(to)
}

pub fn Hours.length(self) -> Seconds { @worked_by(@end()) }

// True before the shift, during a break and from its end on.
pub fn Hours.is_outside(self, now: Moment) -> Bool {
  not @spans.any(span => span.from <= now < span.to)
}

pub fn Hours.phase(self, now: Moment) -> Phase {
  if now < @start() { return :not_started }
  if now >= @end() { return :over }
  if @is_outside(now) { :on_break } else { :working }
}
