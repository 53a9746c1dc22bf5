// Where an operator is, and how fast they sew while they have work.
import ./bundle { Seconds }
import ./line { BundleSize, Step }

// A pace covers this many of the latest bundles, so that it follows a change within about an hour.
const recent_bundles = 6

pub type Positive = Int where it >= 1

// So many shirts in so many seconds.
pub data Pace { shirts: Positive, seconds: Positive }

pub fn Pace.per_hour(self) -> F64 { 3600.0 * F64(@shirts) / F64(@seconds) }

pub fn Pace.time_for(self, shirts: BundleSize) -> Seconds {
  // It's rounded up, so that a forecast doesn't gain a fraction of a second with each bundle.
  claim (result - 1) * @shirts < shirts * @seconds <= result * @shirts

  (shirts * @seconds).ceil_div(@shirts)
}

// One bundle: the time spent sewing it, and the time spent without work before that.
pub data Timing { step: Step, shirts: BundleSize, worked: Seconds, waited: Seconds }

// `free_since` is the earliest that they could have started on their next bundle. Before
// `unsure_until`, the scans don't show whether they were sewing it. If their latest scan was
// outside working hours, `off_hours_at` has its working time, which is also when work resumes.
// `is_changing_over` lasts from a move until their first scan at the new station.
pub type Worker {
  pub readonly station: Step?,
  pub readonly free_since: Seconds = 0,
  pub readonly unsure_until: Seconds = 0,
  pub readonly off_hours_at: Seconds? = none,
  pub readonly is_changing_over: Bool = false,
  pub readonly timings: List<Timing> = [],
}

pub fn Worker.new(station: Step?) -> Worker { Worker { station } }

// Records a bundle that became ready at `ready` and was finished at `at`.
//
// It isn't timed if there's no telling when they began it, as with one from another station, or
// their first since a move. Nor is it if the scans show that some of it may have been sewn while
// working time stood still, or before a hold, as with one that `is_returned`.
pub fn Worker.finish(
  edit self,
  step: Step,
  shirts: BundleSize,
  ready: Seconds,
  at: Seconds,
  is_off_hours: Bool = false,
  is_returned: Bool = false,
) {
  claim @station == old @station
  claim if (old self).ends_changeover(step) {
    not @is_changing_over and @free_since == at and @unsure_until == min(old @unsure_until, at)
  } else {
    @is_changing_over == old @is_changing_over
      and @free_since == max(old @free_since, at)
      and @unsure_until == old @unsure_until
  }

  claim @off_hours_at == if is_off_hours { some(at) } else { none }
  claim if (old self).is_timed(step, ready, is_off_hours) and not is_returned {
    @timings.size == old @timings.size + 1
      and @timings[..@timings.size - 1] == old @timings
      and @timings[@timings.size - 1].step == step
      and @timings[@timings.size - 1].shirts == shirts
      and @timings[@timings.size - 1].worked == max(at - max(old @free_since, ready), 0)
      and @timings[@timings.size - 1].waited == max(ready - old @free_since, 0)
  } else {
    @timings == old @timings
  }

  start = max(@free_since, ready)
  had_head_start = is_returned or (@off_hours_at is some(resumed) and ready <= resumed)
  if @station == some(step) and @is_changing_over {
    // However long the changeover was expected to take, they're here now.
    (@is_changing_over, @free_since, @unsure_until) = (false, at, min(@unsure_until, at))
  } else if @station == some(step)
      and start >= @unsure_until
      and not is_off_hours
      and not had_head_start {
    @timings.push(Timing { step, shirts, worked: max(at - start, 0), waited: start - @free_since })
  }

  @free_since = max(@free_since, at)
  @off_hours_at = if is_off_hours { at } else { none }
}

pub spec fn Worker.ends_changeover(self, step: Step) -> Bool {
  @is_changing_over and @station == some(step)
}

// Whether their next scan is timed, if it's of a bundle that became ready at `ready`.
pub spec fn Worker.is_timed(self, step: Step, ready: Int, is_off_hours: Bool) -> Bool {
  @station == some(step)
    and not @is_changing_over
    and max(@free_since, ready) >= @unsure_until
    and not is_off_hours
    and if @off_hours_at is some(resumed) { ready > resumed }
}

// Sends them to a station, or off the line. They're expected to begin at `arrival`.
pub fn Worker.move_to(edit self, station: Step?, arrival: Seconds) {
  claim @station == station and @free_since == arrival and @timings == old @timings
  claim @is_changing_over

  (@station, @free_since, @is_changing_over) = (station, arrival, true)
}

// Records that they may not have been sewing before `until`, even with a bundle in their pile.
pub fn Worker.lose_track(edit self, until: Seconds) { @unsure_until = max(@unsure_until, until) }

pub fn Worker.timings_at(self, step: Step) -> List<Timing> {
  @timings.filter(timing => timing.step == step)
}

// Their recent pace at `step` while supplied, or none if they haven't been timed there.
pub fn Worker.measured_pace(self, step: Step) -> Pace? {
  spec sewing = recent_sewing(@timings, step)
  claim (result is none) == (sewing.shirts == 0 or sewing.seconds == 0)
  claim if result is some(pace) {
    pace.shirts == sewing.shirts and pace.seconds == sewing.seconds
  }

  timings = @timings_at(step)
  recent = timings.last_items(recent_bundles)
  Pace {
    shirts: try Positive.of(recent.sum(timing => Int(timing.shirts))),
    seconds: try Positive.of(recent.sum(timing => timing.worked)),
  }
}

pub spec data Sewing { shirts: Int, seconds: Int }

// The shirts in the last six bundles at `step`, and the time that was spent sewing them.
pub spec fn recent_sewing(timings: [Timing], step: Step) -> Sewing {
  here = timings.filter(timing => timing.step == step)
  last_six = here[max(here.size - 6, 0)..]
  Sewing { shirts: last_six.sum(each => each.shirts), seconds: last_six.sum(each => each.worked) }
}

// The same bundles took the same time to sew. The waits between them may be anything.
pub spec fn same_but_for_waits(a: [Timing], b: [Timing]) -> Bool {
  a.size == b.size and every at in 0..a.size {
    a[at].step == b[at].step and a[at].shirts == b[at].shirts and a[at].worked == b[at].worked
  }
}

pub proof fn waits_are_not_sewing(a: [Timing], b: [Timing], step: Step) {
  require same_but_for_waits(a, b)

  claim recent_sewing(a, step) == recent_sewing(b, step)

  filter_keeps_likeness(a, b, step)
}

proof fn filter_keeps_likeness(a: [Timing], b: [Timing], step: Step) {
  require same_but_for_waits(a, b)

  claim same_but_for_waits(a.filter(each => each.step == step), b.filter(each => each.step == step))

  if a.size > 0 {
    filter_keeps_likeness(a[..a.size - 1], b[..b.size - 1], step)
  }
}
