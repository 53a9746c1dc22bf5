import ./days { any_day }
import ./line { Line }
import ./samples { ana, ben, bodies, cy, due_after, eve, join, shift_with, sleeves, small_layout }

const end = 8 * 3600

// Ben takes 20 minutes over a bundle, where everyone else takes 10.
fn with_slow_bodies() -> Shift {
  var today = shift_with(100)
  today.scan(ben, 1, bodies, at: 1200)
  today
}

test "a spare trained operator is suggested for the tightest step, with the gain" {
  var today = with_slow_bodies()
  best = suggest(today, 1200, end) else panic("there's no suggestion")
  expect best == Projection { move: Move { operator: eve, to: bodies }, before: 230, after: 440 }

  today.move(eve, bodies, at: 1200)
  expect forecast.likely_output(today, 1200, end) == best.after
}

test "an operator who's off the line can be suggested" {
  var today = with_slow_bodies()
  today.move(eve, none, at: 1200)
  expect suggest(today, 1200, end)?.move == Move { operator: eve, to: bodies }
}

test "no suggestion leaves a station without an operator" {
  var today = with_slow_bodies()
  today.move(ana, none, at: 1200)
  expect empties_station(today, Move { operator: eve, to: bodies })
  expect suggest(today, 1200, end) is none
}

test "nothing is suggested if it wouldn't gain a shirt" {
  expect suggest(shift_with(100), 0, end) is none
  expect suggest(shift_with(0), 0, end) is none
  expect suggest(with_slow_bodies(), end - 600, end) is none
}

test "a move that would lose output is projected as a loss" {
  expect output_after(with_slow_bodies(), Move { operator: cy, to: bodies }, 1200, end) == 0
}

test "only trained operators are offered for a station" {
  today = shift_with(1)
  expect moves_for(today, bodies).map(move => (move.operator, move.to is none))
    == [(cy, false), (eve, false), (ben, true)]
  expect moves_for(today, join) == [Move { operator: cy, to: none }]
}

test "of two operators who would both help, the one who helps more is suggested" {
  (rating, better) = each((25, eve), (100, ana))
  layout = small_layout.replace(`{"Sleeves": 100}`, `{"Sleeves": 100, "Bodies": RATING}`)
  var today = Shift.new(Line.from_json(layout.replace("RATING", "{rating}")))
  for number in 1..=100 { today.cut(number, 10, at: 0) }
  today.scan(ben, 1, bodies, at: 1800)
  expect output_after(today, Move { operator: each(ana, eve), to: bodies }, 1800, end)
    > forecast.likely_output(today, 1800, end)
  expect suggest(today, 1800, end)?.move == Move { operator: better, to: bodies }
}

test "on any day, a suggestion makes the forecast that it promised, and abandons no work" (
  seed: u32,
) {
  day = any_day(seed)
  before = day.journal.shift
  best = suggest(before, day.now, day.end) else return
  var after = copy before
  after.move(best.move.operator, best.move.to, day.now)
  expect forecast.likely_output(after, day.now, day.end)
    == forecast.likely_output(before, day.now, day.end) + best.gain()
  for step in 0..before.line.operations.size {
    has_work =
      before.expected.size > 0 or before.bundles.any((_, bundle) => not bundle.done_at.has(step))
    if has_work and not before.crew(step).is_empty() { expect not after.crew(step).is_empty() }
  }
}

test "the last operator at a station that has sewn everything can be suggested" {
  var today = with_slow_bodies()
  today.move(ana, none, at: 1200)
  for number in 1..=100 { today.scan(eve, number, sleeves, at: 1200) }
  expect suggest(today, 1200, end)?.move == Move { operator: eve, to: bodies }
}

test "the last operator at a station that a held bundle has yet to pass isn't suggested" {
  var today = with_slow_bodies()
  today.move(ana, none, at: 1200)
  for number in 1..=99 { today.scan(eve, number, sleeves, at: 1200) }
  today.hold(100)
  expect suggest(today, 1200, end) is none
}

test "the last operator at a station that an expected bundle has yet to pass isn't suggested" {
  var today = with_slow_bodies()
  today.move(ana, none, at: 1200)
  for number in 1..=100 { today.scan(eve, number, sleeves, at: 1200) }
  today.expect_bundle(101, due_after(200))
  expect suggest(today, 1200, end) is none
}
