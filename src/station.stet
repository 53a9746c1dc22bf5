// How one station is doing: its pile, its pace, and whether it's slow or out of work.
import ./bundle { BundleNumber, Seconds }
import ./line { Step }
import ./shift { Shift }

// A station is slow below this percentage of the standard pace.
const slow_below = 85

// A bundle is overdue once it has taken this many times as long as expected.
const overdue_factor = 2

// `stalled` means that there's work, but a scan is long overdue, as when a machine is down.
pub type Status = working | slow | stalled | out_of_work | no_operator

// A bundle that has some of its parts at a joining step, and not the others.
pub data Unmatched { number: BundleNumber, missing: List<Step> }

pub data Station {
  status: Status,
  crew: List<Size>,
  pile: List<BundleNumber>,
  pile_shirts: Size,
  unmatched: List<Unmatched>,
  per_hour: F64,
  // The pace as a percentage of the standard for a crew of this size.
  efficiency: Int?,
  // The share of the operators' time here that they've spent without work.
  idle_percent: Int?,
}

pub fn report(shift: Shift, step: Step, now: Seconds) -> Station {
  require step < shift.line.operations.size

  // A station is only blamed while there's a bundle that it could be sewing.
  claim if result.status is :slow | :stalled { result.pile.size > 0 }
  claim (result.status is :out_of_work) == (result.pile.size == 0 and result.crew.size > 0)
  claim result.crew == shift.crew(step) and result.pile == shift.pile(step)
  claim (result.status is :no_operator) == (result.crew.size == 0)
  claim result.pile_shirts == result.pile.sum(number => shirts_in(shift, number))

  // Short of a stall, it's slow just when the percentage on the screen is under 85.
  claim (result.efficiency is none) == (result.crew.size == 0)
  claim if result.efficiency is some(percent) and result.pile.size > 0 {
    result.status is :stalled or (result.status is :slow) == (percent < 85)
  }

  // That percentage and the pace come from the crew's paces, so not from the time or the supply.
  claim identical(result.per_hour, shift.station_pace(step))
  claim if result.efficiency is some(percent) {
    percent == percent_of_standard(shift, step, result.per_hour / F64(result.crew.size))
  }

  // It's only stalled if someone has had a bundle to sew for over twice its standard time.
  claim if result.status is :stalled {
    any operator in result.crew {
      any number in result.pile { has_sat_with(shift, operator, number, step, now) }
    }
  }

  crew = shift.crew(step)
  pile = shift.pile(step)
  waiting = pile.map(number => waiting_bundle(shift, number, step)).sorted_by(each => each.ready)
  efficiency = if crew.is_empty() {
    none
  } else {
    some(percent_of_standard(shift, step, shift.station_pace(step) / F64(crew.size)))
  }

  Station {
    status: status(crew.size > 0, pile.size > 0, is_stalled(shift, step, waiting, now), efficiency),
    crew,
    pile,
    pile_shirts: waiting.sum(each => each.shirts),
    unmatched: unmatched(shift, step),
    per_hour: shift.station_pace(step),
    efficiency,
    idle_percent: idle_percent(shift, step, waiting.first()?.ready else now, now),
  }
}

spec fn shirts_in(shift: Shift, number: BundleNumber) -> Int {
  if shift.bundles.get(number) is some(bundle) { bundle.shirts.size } else { 0 }
}

spec fn has_sat_with(
  shift: Shift,
  operator: Size,
  number: BundleNumber,
  step: Step,
  now: Int,
) -> Bool {
  step < shift.line.operations.size
    and shift.bundles.get(number) is some(bundle)
    and bundle.ready_at(shift.line, step) is some(ready)
    and is_past_twice_standard(
      shift,
      operator,
      step,
      Waiting { ready, shirts: bundle.shirts.size },
      now,
    )
}

spec fn is_past_twice_standard(
  shift: Shift,
  operator: Size,
  step: Step,
  waiting: Waiting,
  now: Int,
) -> Bool {
  operator < shift.workers.size
    and step < shift.line.operations.size
    and now - max(
      max(shift.workers[operator].free_since, shift.workers[operator].unsure_until),
      waiting.ready,
    ) > 2 * waiting.shirts * shift.line.operations[step].seconds
}

fn status(has_crew: Bool, has_work: Bool, is_overdue: Bool, efficiency: Int?) -> Status {
  if not has_crew { return :no_operator }
  if not has_work { return :out_of_work }
  if is_overdue { return :stalled }
  if is_slow(efficiency) { :slow } else { :working }
}

pub fn is_slow(efficiency: Int?) -> Bool { efficiency is some(percent) and percent < slow_below }

pub fn percent_of_standard(shift: Shift, step: Step, per_hour: F64) -> Int {
  percent = per_hour * F64(shift.line.operations[step].seconds) / 36.0
  percent.round().to_int() else panic("a pace is finite")
}

data Waiting { ready: Seconds, shirts: Size }

fn waiting_bundle(shift: Shift, number: BundleNumber, step: Step) -> Waiting {
  bundle = shift.bundles.get(number) else panic("a bundle in a pile has been cut")
  ready = bundle.ready_at(shift.line, step) else panic("a bundle in a pile is ready")
  Waiting { ready, shirts: bundle.size() }
}

// Scans don't say who has which bundle. So one operator is only overdue from when there was a
// bundle for everyone, and the whole crew from when there was any. `waiting` is oldest first.
fn is_stalled(shift: Shift, step: Step, waiting: [Waiting], now: Seconds) -> Bool {
  require step < shift.line.operations.size

  claim if result {
    any operator in shift.crew(step) {
      any each in waiting { is_past_twice_standard(shift, operator, step, each, now) }
    }
  }

  crew = shift.crew(step)
  largest = waiting.map(each => each.shirts).max() else return false
  if crew.is_empty() { return false }

  crew.all(operator => is_overdue(shift, operator, step, largest, waiting[0].ready, now))
    or (waiting.get(crew.size - 1) is some(enough)
      and crew.any(operator => is_overdue(shift, operator, step, largest, enough.ready, now)))
}

fn is_overdue(
  shift: Shift,
  operator: Size,
  step: Step,
  shirts: Size,
  ready: Seconds,
  now: Seconds,
) -> Bool {
  // Tickets that were scanned in a batch make a pace look very quick, so allow the standard time.
  expected =
    max(shift.pace(operator, step).time_for(shirts), shirts * shift.line.operations[step].seconds)
  worker = shift.workers[operator]
  now - max(max(worker.free_since, worker.unsure_until), ready) > overdue_factor * expected
}

fn unmatched(shift: Shift, step: Step) -> List<Unmatched> {
  var found = List<Unmatched>()
  for number, bundle in shift.bundles {
    if bundle.is_held { continue }
    missing = bundle.missing_inputs(shift.line, step)
    if 0 < missing.size < shift.line.operations[step].inputs.size {
      found.push(Unmatched { number, missing })
    }
  }

  found
}

// `supplied_since` is when the oldest bundle in the pile became ready, or `now` if there's none.
fn idle_percent(shift: Shift, step: Step, supplied_since: Seconds, now: Seconds) -> Int? {
  var idle = 0, total = 0
  for worker in shift.workers {
    for timing in worker.timings_at(step) {
      idle += timing.waited
      total += timing.waited + timing.worked
    }

    if worker.station == some(step) and worker.free_since < now {
      idle += max(supplied_since - worker.free_since, 0)
      total += now - worker.free_since
    }
  }

  if total == 0 { none } else { 100 * idle / total }
}
