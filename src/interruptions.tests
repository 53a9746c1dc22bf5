import ./events { hold, release, scan, send_bundle_back }
import ./journal { Journal }
import ./samples { ana, ben, bodies, cy, empty_journal, eve, join, minute, sleeves, with_bundles }
import ./station { Status }

fn second(seconds: Int) -> Moment { minute(0) + 1s * seconds }

fn status(today: Journal, step: Step, now: Int) -> Status {
  station.report(today.shift, step, now).status
}

test "a hold costs a timing only where it takes from the pile, and only of a bundle begun before it" {
  (held_at, is_timed) = each((0, true), (1, false))
  var today = with_bundles(2)
  today.add(scan(1, 1, 1), second(0))
  today.add(hold(1), second(held_at))
  today.add(scan(5, 2, 1), second(900))
  today.add(scan(2, 2, 2), second(900))
  expect today.shift.timed_pace(eve, sleeves) is not none
  expect (today.shift.timed_pace(ben, bodies) is not none) == is_timed
}

test "a bundle is timed from when it was sent back, and its other parts from when they were ready" {
  var today = with_bundles(1)
  today.add(scan(2, 1, 2), second(600))
  today.add(send_bundle_back(1, 2), second(5000))
  today.add(scan(1, 1, 1), second(5100))
  today.add(scan(2, 1, 2), second(5700))
  expect today.shift.workers[ben].timings.map(each => (each.waited, each.worked))
    == [(0, 600), (4400, 700)]
  expect today.shift.workers[ana].timings.map(each => each.worked) == [5100]
}

test "sending a bundle back costs a timing only at a station whose pile it leaves" {
  (step, is_timed) = each((bodies, false), (join, true))
  var today = with_bundles(2)
  for number in [1, 2] {
    today.add(scan(1, number, 1), second(0))
    today.add(scan(2, number, 2), second(0))
  }

  if step == join { today.add(scan(3, 1, 3), second(0)) }
  today.add(send_bundle_back(1, step + 1), second(300))
  today.add(scan(3, 2, 3), second(900))
  expect (today.shift.timed_pace(cy, join) is not none) == is_timed
}

test "the wait for a stall starts again at a hold, and at a release" {
  var today = with_bundles(2)
  today.add(hold(1), second(1100))
  expect status(today, bodies, 2300) == :working
  expect status(today, bodies, 2301) == :stalled

  today.add(scan(2, 2, 2), second(2400))
  today.add(release(1), second(9000))
  expect status(today, bodies, 10_200) == :working
  expect status(today, bodies, 10_201) == :stalled
}

test "the wait for a stall starts when a bundle is sent back, there and in the pile that it leaves" {
  var today = with_bundles(2)
  for number in [1, 2] {
    today.add(scan(1, number, 1), second(600 * number))
    today.add(scan(2, number, 2), second(600 * number))
  }

  today.add(send_bundle_back(1, 2), second(9000))
  step = each(bodies, join)
  expect status(today, step, 10_200) == :working
  expect status(today, step, 10_201) == :stalled
}
