import ./days { any_day }
import ./journal { Journal }
import ./line
import ./samples {
  ana, ben, bodies, cy, due_after, eve, inspect, join, sew, shift_with, sleeves, small_line,
}

const hour = 3600

test "a bundle takes half an hour to get through, and then one comes every ten minutes" {
  today = shift_with(100)
  expect likely_output(today, 0, end: 1799) == 0
  expect likely_output(today, 0, end: 1800) == 10
  expect likely_output(today, 0, end: 8 * hour) == 460
}

test "with none expected, the forecast only counts bundles that have been cut" {
  expect likely_output(shift_with(0), 0, end: 8 * hour) == 0
  expect likely_output(shift_with(3), 0, end: 8 * hour) == 30
}

test "slow bodies hold the line back, however many sleeves there are" {
  var today = shift_with(100)
  today.scan(ben, 1, bodies, at: 1200)
  expect likely_output(today, 1200, end: 8 * hour) == 230
  expect tightest_step(today, 1200, end: 8 * hour) == bodies
}

test "a station that waited for work isn't taken to be tight" {
  var today = shift_with(100)
  today.scan(ana, 1, sleeves, at: 600)
  today.scan(ben, 1, bodies, at: 1200)
  today.scan(cy, 1, join, at: 1800)
  expect tightest_step(today, 1800, end: 8 * hour) == bodies
}

test "a slow step that's far enough ahead isn't the tightest" {
  var today = shift_with(100)
  for number in 1..=20 { today.scan(ben, number, bodies, at: 1200 * number) }
  for number in 1..=30 { today.scan(ana, number, sleeves, at: 600 * number) }
  expect tightest_step(today, 7 * hour, end: 8 * hour) == join
}

test "nothing gets past a station with no operator" {
  var today = shift_with(100)
  sew(edit today, 1, at: 600)
  today.move(cy, none, at: 600)
  expect likely_output(today, 600, end: 8 * hour) == 10
  expect tightest_step(today, 600, end: 8 * hour) == join
}

test "the forecast allows for a changeover" {
  var today = shift_with(100)
  today.move(cy, bodies, at: 0)
  today.move(eve, none, at: 0)
  today.move(cy, join, at: 600)
  expect likely_output(today, 600, end: 2099) == 0
  expect likely_output(today, 600, end: 2100) == 10
}

test "at the end of the shift, the forecast is what was finished" {
  var today = shift_with(5)
  sew(edit today, 1, at: 600)
  today.send_shirt_back(1, 3, join)
  expect likely_output(today, 8 * hour, end: 8 * hour) == 9
}

test "there's no tightest step once everything is sewn" {
  var today = shift_with(1)
  sew(edit today, 1, at: 600)
  expect tightest_step(today, 600, end: 8 * hour) is none
}

test "a bundle that's ready doesn't wait behind an earlier one that isn't" {
  var today = shift_with(2)
  today.scan(ana, 2, sleeves, at: 600)
  today.scan(ben, 2, bodies, at: 600)
  expect likely_output(today, 600, end: 1800) == 10
  expect likely_output(today, 600, end: 2400) == 20
}

// A plain version, which runs the whole floor at once by the clock and has no queues. Whoever has
// been free longest picks up the bundle that has waited longest, or in a tie, the first listed.
fn plain_output(today: Journal, now: Int, end: Int) -> Int {
  shift = today.shift
  var bundles = shift.bundles.values().filter(bundle => not bundle.is_held)
  for number in 1..=(shift.expected.keys().max() else 0) {
    coming = shift.expected.get(number) else continue
    due = today.hours.worked_by(coming.due)
    bundles.push(Bundle.new(coming.size, if due < now { now } else { due }))
  }

  var free_at = shift.workers.map(worker => worker.free_since)
  var clock: Int? = 0
  while clock is some(time) and time < end {
    for step, operation in shift.line.operations {
      loop {
        index = bundles.find_min_by(bundle => waiting_since(bundle, step, operation)) else break
        operator = shift.crew(step).min_by(each => free_at[each]) else break
        if max(waiting_since(bundles[index], step, operation), free_at[operator]) > time { break }

        pace = shift.pace(operator, step)
        sewing = (bundles[index].shirts.size * pace.seconds).ceil_div(pace.shirts)
        free_at[operator] = max(time + sewing, now + 1)
        bundles[index].done_at[step] = free_at[operator]
      }
    }

    // Nothing changes until the next time that someone is free or a part arrives.
    times = free_at + bundles.flat_map(
      bundle => bundle.done_at.values() + bundle.sent_back_at.values() + [bundle.available_since]
    )
    clock = times.filter(each => each > time).min()
  }

  bundles
    .filter(bundle => bundle.done_at.get(shift.line.operations.size - 1) is some(at) and at <= end)
    .sum(bundle => bundle.shirts.count(shirt => shirt is :sound))
}

const not_coming = 1_000_000_000

fn waiting_since(bundle: Bundle, step: Step, operation: line.Operation) -> Int {
  if bundle.done_at.has(step) { return not_coming }
  arrivals = operation.inputs.map(input => bundle.done_at.get(input) else not_coming)
  max(max(bundle.available_since, bundle.sent_back_at.get(step) else 0), arrivals.max() else 0)
}

test "on any day, the forecast matches a plain run of the floor" (seed: u32) {
  day = any_day(seed)
  shift = day.journal.shift
  expect likely_output(shift, day.now, day.end) == plain_output(day.journal, day.now, day.end)
}

test "on any day, more time never lowers the forecast, and no shirt passes an empty station" (
  seed: u32,
) {
  day = any_day(seed)
  shift = day.journal.shift
  likely = likely_output(shift, day.now, day.end)
  expect likely <= likely_output(shift, day.now, day.end + 300)
  for step in 0..shift.line.operations.size {
    passed = shift.bundles.values().filter(bundle => bundle.done_at.has(step))
    if shift.crew(step).is_empty() { expect likely <= passed.sum(bundle => bundle.shirts.size) }
  }
}

test "a step's last useful bundle has to leave time for the steps that follow" {
  today = shift_with(100)
  expect [sleeves, bodies, join, inspect].map(step => most_through(today, step, hour))
    == [80.0, 40.0, 50.0, 60.0]
  expect most_through(today, bodies, each(1200, 600, 0)) == 0.0
}

// With 25 minutes left, the sleeves have 5 useful ones, for 10 shirts. The joining step has 15.
test "near the end, the quickest step can be the tightest, since it has to stop sooner" {
  var today = shift_with(100)
  today.scan(ben, 1, bodies, at: 600)
  expect tightest_step(today, 600, end: 600 + 1500) == sleeves
}

// As floats, three paces at 84 seconds add up to a shade less than one at 28.
test "a tie for the tightest step goes to the earlier, however its crew's paces round" {
  var layout = small_line().layout
  (layout.operations[sleeves].seconds, layout.operations[bodies].seconds) = (28, 84)
  (layout.operations[join].seconds, layout.operations[inspect].seconds) = (10, 10)
  layout.operators[eve] = line.OperatorLayout { ..layout.operators[ben], badge: 5 }
  layout.operators.push(line.OperatorLayout { ..layout.operators[ben], badge: 6 })
  var today = Shift.new(Line.new(layout))
  today.cut(1, 10, at: 0)
  for minutes in 1..=480 { expect tightest_step(today, 0, end: 60 * minutes) == sleeves }
}

// What `step` has passed on, and what its crew could add while a usual bundle could still get
// through the rest of the line.
fn plain_most_through(shift: Shift, step: Step, time_left: Int) -> F64 {
  var downstream: List<Step> = [step], sewing_time = time_left
  for later, operation in shift.line.operations {
    if operation.inputs.any(input => downstream.has(input)) {
      downstream.push(later)
      sewing_time -= shift.line.layout.bundle_size * operation.seconds
    }
  }

  passed = shift.bundles.values().filter(bundle => bundle.done_at.has(step) and not bundle.is_held)
  var shirts = F64(passed.sum(bundle => bundle.shirts.size))
  for operator in shift.crew(step) {
    pace = shift.pace(operator, step)
    if sewing_time > 0 { shirts += F64(sewing_time * pace.shirts) / F64(pace.seconds) }
  }

  shirts
}

test "on any day, the tightest step is the first of those that let the fewest through" (seed: u32) {
  day = any_day(seed)
  shift = day.journal.shift
  var limits = List<(Step, F64)>()
  for step in 0..shift.line.operations.size {
    shirts = plain_most_through(shift, step, day.end - day.now)
    expect (most_through(shift, step, day.end - day.now) - shirts).abs() < 1e-6
    if shift.expected.size > 0
        or shift.bundles.any((_, bundle) => not bundle.done_at.has(step) and not bundle.is_held) {
      limits.push((step, shirts))
    }
  }

  tightest = tightest_step(shift, day.now, day.end)
  expect (tightest is none) == limits.is_empty()
  chosen = tightest else return
  fewest = plain_most_through(shift, chosen, day.end - day.now)
  for (step, shirts) in limits {
    expect if step < chosen { shirts > fewest + 1e-9 } else { shirts > fewest - 1e-6 }
  }
}

test "the forecast and the tightest step ignore a held bundle, even where it has been sewn" {
  var today = shift_with(3)
  today.scan(ben, 1, bodies, at: 600)
  today.hold(1)
  expect likely_output(today, 600, end: 8 * hour) == 20
  expect most_through(today, bodies, hour) == 40.0

  for number in [2, 3] { today.hold(number) }
  expect tightest_step(today, 600, end: 8 * hour) is none
}

test "an expected bundle is taken to be ready when it's due, or now if it's late" {
  (now, finished_at) = each((0, hour + 1800), (2 * hour, 2 * hour + 1800))
  var today = shift_with(0)
  today.expect_bundle(1, due_after(60))
  expect likely_output(today, now, end: finished_at - 1) == 0
  expect likely_output(today, now, end: finished_at) == 10
  expect tightest_step(today, now, end: 8 * hour) == bodies
}

// There's only time for the bundle that goes first, and its size says which that was.
test "in the forecast, a tie goes to a bundle on the line, and then to the lowest number" {
  var today = shift_with(0)
  today.expect_bundle(2, due_after(0, size: 9))
  today.expect_bundle(1, due_after(0, size: 8))
  expect likely_output(today, 0, end: 1800) == 8
  today.cut(3, 10, at: 0)
  expect likely_output(today, 0, end: 1800) == 10
}

test "a bundle that's sent back is still to be sewn from that step on, beginning when it was sent" {
  var today = shift_with(1)
  for (operator, step, at) in [(ana, sleeves, 600), (ben, bodies, 600), (cy, join, 1200)] {
    today.scan(operator, 1, step, at)
  }

  expect tightest_step(today, hour, end: 8 * hour) == inspect
  today.send_bundle_back(1, bodies, at: hour)
  expect likely_output(today, hour, end: hour + 1799) == 0
  expect likely_output(today, hour, end: hour + 1800) == 10
  expect tightest_step(today, hour, end: 8 * hour) == bodies
  expect [sleeves, bodies, join].map(step => most_through(today, step, 0)) == [10.0, 0.0, 0.0]
}
