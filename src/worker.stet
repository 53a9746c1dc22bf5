// Where an operator is, and how fast they sew while they have work.
import ./bundle { Seconds }
import ./line { BundleSize, Step }

// A pace covers this many of the latest bundles, so that it follows a change within about an hour.
const recent_bundles = 6

pub type Positive = Int where it >= 1

// So many shirts in so many seconds.
pub data Pace { shirts: Positive, seconds: Positive }

pub fn Pace.per_hour(self) -> F64 { 3600.0 * F64(@shirts) / F64(@seconds) }

pub fn Pace.time_for(self, shirts: BundleSize) -> Seconds { (shirts * @seconds).ceil_div(@shirts) }

// One bundle: the time spent sewing it, and the time spent without work before that.
pub data Timing { step: Step, shirts: BundleSize, worked: Seconds, waited: Seconds }

// `free_since` is the earliest that they could have started on their next bundle.
pub type Worker {
  pub readonly station: Step?,
  pub readonly free_since: Seconds = 0,
  pub readonly timings: List<Timing> = [],
}

pub fn Worker.new(station: Step?) -> Worker { Worker { station } }

// Records a bundle that became ready at `ready` and was finished at `at`.
//
// One from another station isn't timed, since there's no telling when they went over to it.
pub fn Worker.finish(edit self, step: Step, shirts: BundleSize, ready: Seconds, at: Seconds) {
  claim @station == old @station and @free_since == max(old @free_since, at)
  claim if @station == some(step) {
    @timings.size == old @timings.size + 1
      and @timings[..@timings.size - 1] == old @timings
      and @timings[@timings.size - 1].worked == max(at - max(old @free_since, ready), 0)
  } else {
    @timings == old @timings
  }

  if @station == some(step) {
    start = max(@free_since, ready)
    @timings.push(Timing { step, shirts, worked: max(at - start, 0), waited: start - @free_since })
  }

  @free_since = max(@free_since, at)
}

// Sends them to a station, or off the line. Their clock starts again at `arrival`.
pub fn Worker.move_to(edit self, station: Step?, arrival: Seconds) {
  claim @station == station and @free_since == arrival and @timings == old @timings

  (@station, @free_since) = (station, arrival)
}

pub fn Worker.timings_at(self, step: Step) -> List<Timing> {
  @timings.filter(timing => timing.step == step)
}

// Their recent pace at `step` while supplied, or none if they haven't been timed there.
pub fn Worker.measured_pace(self, step: Step) -> Pace? {
  timings = @timings_at(step)
  recent = timings.last_items(recent_bundles)
  Pace {
    shirts: try Positive.of(recent.sum(timing => Int(timing.shirts))),
    seconds: try Positive.of(recent.sum(timing => timing.worked)),
  }
}
