import ./samples { ana, ben, bodies, cy, eve, join, shift_with, sleeves }

test "two stations with the same output are told apart: one is slow, and one is out of work" {
  var today = shift_with(10)
  for number in 1..=3 {
    today.scan(ana, number, sleeves, at: 1200 * number - 600)
    today.scan(ben, number, bodies, at: 1200 * number)
    today.scan(cy, number, join, at: 1200 * number + 600)
  }

  slow = report(today, bodies, 4200)
  expect slow.status == :slow and slow.efficiency == 50 and slow.idle_percent == 0
  expect slow.pile_shirts == 70

  starved = report(today, join, 4200)
  expect starved.status == :out_of_work and starved.efficiency == 100 and starved.idle_percent == 57
}

test "a joining step with unmatched parts is out of work, and says what's missing" {
  var today = shift_with(3)
  today.scan(ana, 1, sleeves, at: 600)
  today.scan(ben, 2, bodies, at: 600)
  joining = report(today, join, 9000)
  expect joining.status == :out_of_work and joining.idle_percent == 100
  expect joining.unmatched
    == [Unmatched { number: 1, missing: [bodies] }, Unmatched { number: 2, missing: [sleeves] }]
}

test "a slow operator with nothing to sew is out of work" {
  var today = shift_with(1)
  today.scan(ben, 1, bodies, at: 1200)
  expect report(today, bodies, 1200).status == :out_of_work
}

test "slow begins below 85% of the standard" {
  var today = shift_with(3), slower = shift_with(3)
  today.scan(ben, 1, bodies, at: 706)
  slower.scan(ben, 1, bodies, at: 715)
  expect report(today, bodies, 720).status == :working
  expect report(slower, bodies, 720).status == :slow
}

test "a station stalls when its work has waited twice as long as it should take" {
  var today = shift_with(0)
  today.cut(1, 10, at: 5000)
  expect report(today, each(sleeves, bodies), 6200).status == :working
  expect report(today, each(sleeves, bodies), 6201).status == :stalled
}

test "one operator of two only stalls a station if there was a bundle for each" {
  var today = shift_with(1)
  today.scan(ana, 1, sleeves, at: 600)
  today.cut(2, 10, at: 600)
  today.cut(3, 10, at: 1200)
  today.scan(ana, 2, sleeves, at: 1200)
  today.cut(4, 10, at: 1800)
  today.scan(ana, 3, sleeves, at: 1800)
  expect report(today, sleeves, 2000).status == :working

  var piled = shift_with(9)
  for number in 1..=3 { piled.scan(ana, number, sleeves, at: 600 * number) }
  expect report(piled, sleeves, 2000).status == :stalled
}

test "a station with nobody at it has no pace" {
  var today = shift_with(1)
  for operator in [ana, eve] { today.move(operator, none, at: 0) }
  empty = report(today, sleeves, 600)
  expect empty.status == :no_operator and empty.efficiency is none and empty.idle_percent is none
}
