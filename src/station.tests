import ./days { any_day }
import ./line { Line, Rating }
import ./samples { ana, ben, bodies, cy, eve, join, shift_with, sleeves, small_layout }

test "two stations with the same output are told apart: one is slow, and one is out of work" {
  var today = shift_with(10)
  for number in 1..=3 {
    today.scan(ana, number, sleeves, at: 1200 * number - 600)
    today.scan(ben, number, bodies, at: 1200 * number)
    today.scan(cy, number, join, at: 1200 * number + 600)
  }

  slow = report(today, bodies, 4200)
  expect slow.status == :slow and slow.efficiency == 50 and slow.idle_percent == 0
  expect slow.pile_shirts == 70

  starved = report(today, join, 4200)
  expect starved.status == :out_of_work and starved.efficiency == 100 and starved.idle_percent == 57
}

test "a joining step with unmatched parts is out of work, and says what's missing" {
  var today = shift_with(3)
  today.scan(ana, 1, sleeves, at: 600)
  today.scan(ben, 2, bodies, at: 600)
  joining = report(today, join, 9000)
  expect joining.status == :out_of_work and joining.idle_percent == 100
  expect joining.unmatched
    == [Unmatched { number: 1, missing: [bodies] }, Unmatched { number: 2, missing: [sleeves] }]
}

test "a slow operator with nothing to sew is out of work" {
  var today = shift_with(1)
  today.scan(ben, 1, bodies, at: 1200)
  expect report(today, bodies, 1200).status == :out_of_work
}

test "slow begins below 85% of the standard" {
  var today = shift_with(3), slower = shift_with(3)
  today.scan(ben, 1, bodies, at: 706)
  slower.scan(ben, 1, bodies, at: 715)
  expect report(today, bodies, 720).status == :working
  expect report(slower, bodies, 720).status == :slow
}

// From 150% of the standard down to 50%.
type BundleTime = Int where 400 <= it <= 1200

test "whatever their rating, someone who sews at an ordinary pace is judged by that pace" (
  rating: Rating,
  took: BundleTime,
) {
  layout = small_layout.replace(`"Bodies": 100`, "\"Bodies\": {rating}")
  var today = Shift.new(Line.from_json(layout))
  for number in 1..=9 { today.cut(number, 10, at: 0) }
  for number in 1..=8 {
    today.scan(ben, number, bodies, at: took * number)
    shown = report(today, bodies, took * number)
    expect shown.per_hour == 36_000.0 / F64(took)
    expect shown.status == if took > 710 { Status.slow } else { Status.working }
  }
}

test "a station stalls when its work has waited twice as long as it should take" {
  var today = shift_with(0)
  today.cut(1, 10, at: 5000)
  expect report(today, each(sleeves, bodies), 6200).status == :working
  expect report(today, each(sleeves, bodies), 6201).status == :stalled
}

test "one operator of two only stalls a station if there was a bundle for each" {
  var today = shift_with(1)
  today.scan(ana, 1, sleeves, at: 600)
  today.cut(2, 10, at: 600)
  today.cut(3, 10, at: 1200)
  today.scan(ana, 2, sleeves, at: 1200)
  today.cut(4, 10, at: 1800)
  today.scan(ana, 3, sleeves, at: 1800)
  expect report(today, sleeves, 2000).status == :working

  var piled = shift_with(9)
  for number in 1..=3 { piled.scan(ana, number, sleeves, at: 600 * number) }
  expect report(piled, sleeves, 2000).status == :stalled
}

test "a station with nobody at it has no pace" {
  var today = shift_with(1)
  for operator in [ana, eve] { today.move(operator, none, at: 0) }
  empty = report(today, sleeves, 600)
  expect empty.status == :no_operator and empty.efficiency is none and empty.idle_percent is none
}

test "a slow operator gets twice their own time before a stall, and a quick one twice the standard" {
  (first_took, allowed) = each((900, 1800), (300, 1200))
  var today = shift_with(2)
  today.scan(ben, 1, bodies, at: first_took)
  expect report(today, bodies, first_took + allowed).status != :stalled
  expect report(today, bodies, first_took + allowed + 1).status == :stalled
}

test "a station stops being idle when its first bundle arrives" {
  var today = shift_with(2)
  for (number, at) in [(2, 300), (1, 900)] {
    today.scan(ana, number, sleeves, at)
    today.scan(ben, number, bodies, at)
  }

  expect report(today, join, 1000).idle_percent == 30
}

// The crew's mean pace as a percentage of the standard.
fn plain_efficiency(shift: Shift, step: Step) -> F64 {
  var total = 0.0
  for operator in shift.crew(step) {
    pace = shift.pace(operator, step)
    total += F64(100 * pace.shirts * shift.line.operations[step].seconds) / F64(pace.seconds)
  }

  total / F64(shift.crew(step).size)
}

// How many of the pile's bundles this operator could have sewn twice over by now, even if theirs is
// the largest.
fn plain_overdue(shift: Shift, operator: Size, step: Step, now: Int) -> Size {
  pile = shift.bundles.values().filter(bundle => bundle.is_work_for(shift.line, step))
  largest = pile.map(bundle => bundle.shirts.size).max() else 0
  pace = shift.pace(operator, step)
  own_time = (largest * pace.seconds).ceil_div(pace.shirts)
  pile.count(bundle => {
    ready = bundle.ready_at(shift.line, step) else panic("it's in the pile")
    worker = shift.workers[operator]
    had_it = min(now - ready, min(now - worker.free_since, now - worker.unsure_until))
    had_it > 2 * own_time and had_it > 2 * largest * shift.line.operations[step].seconds
  })
}

test "on any day, a station's percentage and stall match a plain reading" (seed: u32) {
  day = any_day(seed)
  shift = day.journal.shift
  for step in 0..shift.line.operations.size {
    shown = report(shift, step, day.now)
    if shown.idle_percent is some(idle) { expect 0 <= idle <= 100 }
    percent = shown.efficiency else continue
    expect (F64(percent) - plain_efficiency(shift, step)).abs() <= 0.500001

    overdue = shown.crew.map(operator => plain_overdue(shift, operator, step, day.now))
    expect (shown.status is :stalled)
      == (overdue.all(count => count > 0) or overdue.any(count => count >= shown.crew.size))
  }
}

test "a changeover that's under way doesn't count as idle or busy time" {
  var today = shift_with(0)
  today.move(eve, bodies, at: 600)
  expect report(today, bodies, 600).idle_percent == 100
}

test "an operator who has only just taken over a bundle isn't stalled" {
  var today = shift_with(1)
  today.move(ana, none, at: 1100)
  expect report(today, sleeves, 2300).status == :working
  expect report(today, sleeves, 2301).status == :stalled
}

test "a held bundle isn't listed as apart" {
  var today = shift_with(1)
  today.scan(ana, 1, sleeves, at: 600)
  today.hold(1)
  expect report(today, join, 9000).unmatched == []
  expect report(today, bodies, 9000).status == :out_of_work
}
