import ./samples { ana, ben, bodies, cy, eve, join, sew, shift_with, sleeves }

const hour = 3600

test "a bundle takes half an hour to get through, and then one comes every ten minutes" {
  today = shift_with(100)
  expect likely_output(today, 0, end: 1799) == 0
  expect likely_output(today, 0, end: 1800) == 10
  expect likely_output(today, 0, end: 8 * hour) == 460
}

test "only bundles that have been cut are counted" {
  expect likely_output(shift_with(0), 0, end: 8 * hour) == 0
  expect likely_output(shift_with(3), 0, end: 8 * hour) == 30
}

test "slow bodies hold the line back, however many sleeves there are" {
  var today = shift_with(100)
  today.scan(ben, 1, bodies, at: 1200)
  expect likely_output(today, 1200, end: 8 * hour) == 230
  expect tightest_step(today, 1200, end: 8 * hour) == bodies
}

test "a station that waited for work isn't taken to be tight" {
  var today = shift_with(100)
  today.scan(ana, 1, sleeves, at: 600)
  today.scan(ben, 1, bodies, at: 1200)
  today.scan(cy, 1, join, at: 1800)
  expect tightest_step(today, 1800, end: 8 * hour) == bodies
}

test "a slow step that's far enough ahead isn't the tightest" {
  var today = shift_with(100)
  for number in 1..=20 { today.scan(ben, number, bodies, at: 1200 * number) }
  for number in 1..=30 { today.scan(ana, number, sleeves, at: 600 * number) }
  expect tightest_step(today, 7 * hour, end: 8 * hour) == join
}

test "nothing gets past a station with no operator" {
  var today = shift_with(100)
  sew(edit today, 1, at: 600)
  today.move(cy, none, at: 600)
  expect likely_output(today, 600, end: 8 * hour) == 10
  expect tightest_step(today, 600, end: 8 * hour) == join
}

test "a changeover takes time" {
  var today = shift_with(100)
  today.move(cy, bodies, at: 0)
  today.move(eve, none, at: 0)
  today.move(cy, join, at: 600)
  expect likely_output(today, 600, end: 2099) == 0
  expect likely_output(today, 600, end: 2100) == 10
}

test "at the end of the shift, the forecast is what was finished" {
  var today = shift_with(5)
  sew(edit today, 1, at: 600)
  today.send_back(1, 3, join)
  expect likely_output(today, 8 * hour, end: 8 * hour) == 9
}

test "there's no tightest step once everything is sewn" {
  var today = shift_with(1)
  sew(edit today, 1, at: 600)
  expect tightest_step(today, 600, end: 8 * hour) is none
}
