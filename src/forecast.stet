// The likely output by the end of the shift. It plays the rest of the shift forward a bundle at a
// time, with everyone at their present station and pace.
import ./bundle { Bundle, Seconds }
import ./line { Line, Step }
import ./shift { Shift }
import ./worker { Pace }

data Sewer { pace: Pace, free_since: Seconds }

// Counts whole bundles, expected ones too, and no shirt that's in repair or on hold now.
pub fn likely_output(shift: Shift, now: Seconds, end: Seconds) -> Size {
  // It's at least what's finished, and is just that once time is up. It leaves out any shirt that's
  // in repair or on hold, or that an earlier shift counted.
  claim result >= shift.finished_shirts()
  claim if now >= end { result == shift.finished_shirts() }
  claim result
    <= shift.bundles.values().sum(bundle => free_shirts(bundle)) + shift.expected_shirts()

  coming = arrivals(shift, now)
  var bundles = shift.bundles.values()
  bundles.extend(coming)

  // The expected bundles add nothing to what's finished, and at most their own shirts to the rest.
  spec start = bundles
  prove coming.sum(bundle => finished_in(bundle, shift.line)) == 0
  prove start.sum(bundle => finished_in(bundle, shift.line)) == shift.finished_shirts()
  prove coming.sum(bundle => free_shirts(bundle)) <= coming.sum(bundle => bundle.shirts.size)
  prove every bundle in start { not (bundle.is_held and bundle.is_done(shift.line)) }

  // An operation's inputs all come before it, so their times are known by its turn.
  for step in 0..shift.line.operations.size {
    invariant only_adds_scans(bundles, start)
    invariant if now >= end { identical(bundles, start) }

    play_station(shift, step, now, end, edit bundles)
  }

  prove bundles.sum(bundle => finished_in(bundle, shift.line))
    >= start.sum(bundle => finished_in(bundle, shift.line))
  prove bundles.sum(bundle => finished_in(bundle, shift.line))
    <= start.sum(bundle => free_shirts(bundle))
  bundles.sum(bundle => bundle.finished_shirts(shift.line))
}

spec fn finished_in(bundle: Bundle, line: Line) -> Int {
  if bundle.done_at.has(line.operations.size - 1) {
    bundle.shirts.count(shirt => shirt is :sound)
  } else {
    0
  }
}

spec fn free_shirts(bundle: Bundle) -> Int {
  if bundle.is_held { 0 } else { bundle.shirts.count(shirt => shirt is :sound) }
}

// The expected bundles as they'll be when they come, lowest number first. A late one may come now.
fn arrivals(shift: Shift, now: Seconds) -> List<Bundle> {
  claim result.sum(bundle => bundle.shirts.size) == shift.expected_shirts()
  claim every bundle in result { bundle.done_at.is_empty() and bundle.available_since >= now }

  shift.expected.entry_list()
    .sorted_by(entry => entry.key)
    .map(entry => Bundle.new(entry.value.size, max(entry.value.due_at, now)))
}

// Adds the scans that `step` is expected to make by `end`. Bundles are taken in the order that they
// become ready, each by whoever is free first.
fn play_station(shift: Shift, step: Step, now: Seconds, end: Seconds, edit bundles: List<Bundle>) {
  require step < shift.line.operations.size

  claim only_adds_scans(bundles, old bundles)
  claim if now >= end or shift.crew(step).is_empty() { identical(bundles, old bundles) }

  // It only expects a scan after the bundle's own parts have arrived, and within the time left.
  claim every index, before in old bundles {
    if not before.done_at.has(step) and bundles[index].done_at.get(step) is some(at) {
      before.ready_at(shift.line, step) is some(ready) and ready < at and now < at <= end
    }
  }

  claim every index, before in old bundles {
    every other: Step {
      other == step or bundles[index].done_at.get(other) == before.done_at.get(other)
    }
  }

  var sewers = shift.crew(step).map(operator => Sewer {
    pace: shift.pace(operator, step),
    free_since: shift.workers[operator].free_since,
  })

  for (ready, index) in queue_at(shift.line, step, bundles) {
    first_free = sewers.find_min_by(sewer => sewer.free_since) else return
    edit sewer = sewers[first_free]
    edit bundle = bundles[index]

    // The start may be in the past, for a bundle in hand. The scan is still to come.
    start = max(sewer.free_since, ready)
    if start >= end { return }
    sewer.free_since = max(start + sewer.pace.time_for(bundle.size()), now + 1)
    if sewer.free_since <= end { bundle.done_at[step] = sewer.free_since }
  }
}

spec fn only_adds_scans(after: [Bundle], before: [Bundle]) -> Bool {
  after.size == before.size and every index in 0..before.size {
    after[index].shirts == before[index].shirts
      and (not before[index].is_held or identical(after[index], before[index]))
      and every step: Step {
        if before[index].done_at.has(step) { after[index].done_at.has(step) }
      }
  }
}

// The bundles that `step` has yet to sew, each as the time that it's ready and its position.
fn queue_at(line: Line, step: Step, bundles: [Bundle]) -> List<(Seconds, Size)> {
  require step < line.operations.size

  claim every (ready, index) in result {
    index < bundles.size
      and bundles[index].is_work_for(line, step)
      and bundles[index].ready_at(line, step) == ready
  }

  claim result.size == bundles.count(bundle => bundle.is_work_for(line, step))

  // The one that's ready first comes first, or in a tie, the one that's listed first.
  claim every at in 1..result.size { result[at - 1] < result[at] }

  var queue = List<(Seconds, Size)>()
  for index, bundle in bundles {
    invariant every entry in queue { entry.1 < index }
    invariant every i in 0..queue.size {
      every j in 0..i { queue[j].1 != queue[i].1 }
    }

    if not bundle.is_held
        and not bundle.done_at.has(step)
        and bundle.ready_at(line, step) is some(ready) {
      queue.push((ready, index))
    }
  }

  queue.sort()
  queue
}

// Returns the step that lets the fewest shirts through by `end`, or none if nothing's left to sew.
// That isn't always the slowest, since what it has already passed on counts too.
pub fn tightest_step(shift: Shift, now: Seconds, end: Seconds) -> Step? {
  claim if result is some(step) {
    step < shift.line.operations.size and has_sewing_left(shift, step)
  }

  claim if result is none {
    every step in 0..shift.line.operations.size { not has_sewing_left(shift, step) }
  }

  // No step with sewing left lets fewer through, and a tie goes to the earlier one.
  claim if result is some(step) {
    every other in 0..shift.line.operations.size {
      if has_sewing_left(shift, other) {
        not (most_through(shift, other, end - now) < most_through(shift, step, end - now))
          and not (other < step
            and most_through(shift, other, end - now) == most_through(shift, step, end - now))
      }
    }
  }

  var tightest: (F64, Step)? = none
  for step in 0..shift.line.operations.size {
    invariant if tightest is some((fewest, best)) {
      best < step
        and has_sewing_left(shift, best)
        and identical(fewest, most_through(shift, best, end - now))
    }

    // It's the tightest of the steps so far.
    invariant every other in 0..step {
      if has_sewing_left(shift, other) {
        tightest is some((fewest, best))
          and not (most_through(shift, other, end - now) < fewest)
          and not (other < best and most_through(shift, other, end - now) == fewest)
      }
    }

    has_sewn_all = shift.bundles.all((_, bundle) => bundle.is_held or bundle.done_at.has(step))
    if has_sewn_all and shift.expected.is_empty() { continue }
    shirts = most_through(shift, step, end - now)
    if tightest is none or (tightest is some((fewest, _)) and shirts < fewest) {
      tightest = (shirts, step)
    }
  }

  tightest.map(((_, step)) => step)
}

spec fn has_sewing_left(shift: Shift, step: Step) -> Bool {
  not shift.expected.is_empty()
    or any _, bundle in shift.bundles { not bundle.is_held and not bundle.done_at.has(step) }
}

// The most shirts that `step` could pass on in time to be finished, if it never ran out of work.
fn most_through(shift: Shift, step: Step, time_left: Int) -> F64 {
  var passed = 0
  for _, bundle in shift.bundles {
    if not bundle.is_held and bundle.done_at.has(step) { passed += bundle.size() }
  }

  var useful_time = time_left, later = step
  while shift.line.next_step(later) is some(next) {
    useful_time -= shift.line.layout.bundle_size * shift.line.operations[next].seconds
    later = next
  }

  shirts = F64(passed) + shift.station_pace(step) * F64(max(useful_time, 0)) / 3600.0

  // To a millionth of a shirt, so that the floats' rounding doesn't decide a tie.
  (shirts * 1e6).round() / 1e6
}
