import ./samples {
  ana, ben, bodies, cy, di, due_after, eve, inspect, join, sew, shift_with, sleeves, small_layout,
}

// The only bundle has been scanned everywhere but at inspection.
fn at_inspection() -> Shift {
  var today = shift_with(1)
  for (operator, step) in [(ana, sleeves), (ben, bodies), (cy, join)] {
    today.scan(operator, 1, step, at: 600)
  }

  today
}

test "a cut bundle is work for the first step of each part" {
  today = shift_with(2)
  expect today.pile(sleeves) == [1, 2] and today.pile(bodies) == [1, 2]
  expect today.pile(join) == [] and today.cut_shirts() == 20
}

test "sleeves from one bundle and bodies from another aren't work for the joining step" {
  var today = shift_with(2)
  today.scan(ana, 1, sleeves, at: 600)
  today.scan(ben, 2, bodies, at: 600)
  expect today.pile(join) == []
  expect today.scan(cy, 1, join, at: 700) fails :not_ready(1, [1])

  today.scan(ben, 1, bodies, at: 1200)
  expect today.pile(join) == [1]
}

test "shirts are finished by the last operation" {
  var today = shift_with(2)
  sew(edit today, 2, at: 600)
  today.scan(ana, 1, sleeves, at: 700)
  expect today.finished_shirts() == 10
}

test "a ticket counts once" {
  var today = shift_with(1)
  sew(edit today, 1, at: 600)
  expect today.scan(di, 1, inspect, at: 601) fails :already_scanned(1, 3)
  expect today.cut(1, 5, at: 602) fails :bundle_exists(1)
  expect today.finished_shirts() == 10
}

test "a scan needs a known bundle and a trained operator" {
  var today = shift_with(1)
  expect today.scan(ana, 2, sleeves, at: 1) fails :no_bundle(2)
  expect today.scan(ana, 1, bodies, at: 1) fails :not_trained(0, 1)
}

test "a joining step's clock starts when the later part arrives" {
  var today = shift_with(1)
  today.scan(ana, 1, sleeves, at: 600)
  today.scan(ben, 1, bodies, at: 3000)
  today.scan(cy, 1, join, at: 3300)
  expect today.station_pace(join) == 120.0
}

test "a first step's clock starts when the bundle is cut" {
  var today = shift_with(0)
  today.cut(1, 10, at: 3000)
  today.scan(ben, 1, bodies, at: 3300)
  expect today.station_pace(bodies) == 120.0
}

test "an operator doesn't lose pace while a neighbor has the only bundle" {
  var today = shift_with(1)
  today.cut(2, 10, at: 500)
  today.scan(ana, 1, sleeves, at: 600)
  today.scan(eve, 2, sleeves, at: 1100)
  expect today.station_pace(sleeves) == 120.0
}

test "a moved operator goes by their rating, and is timed from their first scan there" {
  var today = shift_with(2)
  today.move(eve, bodies, at: 1000)
  expect today.crew(bodies) == [ben, eve] and today.station_pace(bodies) == 90.0
  today.scan(eve, 1, bodies, at: 1900)
  expect today.station_pace(bodies) == 90.0
  today.scan(eve, 2, bodies, at: 2500)
  expect today.station_pace(bodies) == 120.0
}

test "an operator only moves to another station that they're trained for" {
  var today = shift_with(1)
  expect today.move(ana, join, at: 0) fails :not_trained(0, 2)
  expect today.move(ana, sleeves, at: 0) fails :already_there(0)
  today.move(ana, none, at: 0)
  expect today.crew(sleeves) == [eve]
}

test "a finished shirt that's sent back counts once, however often it goes round" {
  var today = shift_with(1)
  sew(edit today, 1, at: 600)
  for _ in 0..3 {
    today.send_shirt_back(1, 7, join)
    expect today.send_shirt_back(1, 7, bodies) fails :already_in_repair(1, 7)
    expect today.finished_shirts() == 9
    expect today.repairs() == [Repair { bundle: 1, shirt: 7, step: join }]

    today.pass_repair(1, 7)
    expect today.pass_repair(1, 7) fails :not_in_repair(1, 7)
    expect today.finished_shirts() == 10 and today.repairs() == []
  }
}

test "a shirt that's sent back during inspection counts once, whichever comes back first" {
  var today = at_inspection()
  today.send_shirt_back(1, 1, join)
  today.send_shirt_back(1, 10, join)
  today.pass_repair(1, 1)
  expect today.finished_shirts() == 0
  today.scan(di, 1, inspect, at: 1200)
  expect today.finished_shirts() == 9
  today.pass_repair(1, 10)
  expect today.finished_shirts() == 10
}

test "only a real shirt that has reached inspection can be sent back" {
  var today = shift_with(2)
  sew(edit today, 1, at: 600)
  expect today.send_shirt_back(1, each(0, 11), join) fails :no_shirt(1, _)
  expect today.send_shirt_back(2, 1, join) fails :not_inspected(2)
  expect today.send_shirt_back(3, 1, join) fails :no_bundle(3)
}

test "a ticket scanned seconds after its bundle arrived doesn't set the pace by itself" {
  var today = shift_with(2)
  today.scan(ben, 1, bodies, at: 2)
  expect today.station_pace(bodies) == 60.0
  today.scan(ben, 2, bodies, at: 1800)
  expect today.station_pace(bodies) == 40.0
}

// Compared as floats, a standard of 84 seconds put exactly three times the rating over the limit.
test "a pace of exactly three times the rating is believed, and a quicker one isn't" {
  (seconds, is_believed) = each((280, true), (279, false))
  var today = Shift.new(Line.from_json(small_layout.replace(`"seconds": 60`, `"seconds": 84`)))
  today.cut(1, 10, at: 0)
  today.scan(ben, 1, bodies, at: seconds)
  expect (today.timed_pace(ben, bodies) is not none) == is_believed
}

test "with a low rating, exactly 150% of the standard is believed, and a quicker pace isn't" {
  (seconds, is_believed) = each((400, true), (399, false))
  layout = small_layout.replace(`"Bodies": 100`, "\"Bodies\": {each(1, 49, 50)}")
  var today = Shift.new(Line.from_json(layout))
  today.cut(1, 10, at: 0)
  today.scan(ben, 1, bodies, at: seconds)
  expect (today.timed_pace(ben, bodies) is not none) == is_believed
}

test "waits for either part leave the pace that a joining station shows as it would have been" (
  bundles: List<(u16, u16, u8)>,
) {
  var supplied = shift_with(bundles.size), starved = shift_with(bundles.size)
  for index, (sleeves_late, bodies_late, tens) in bundles {
    (number, sewing) = (index + 1, 10 * Int(tens))
    supplied.scan(ana, number, sleeves, at: 0)
    supplied.scan(ben, number, bodies, at: 0)
    supplied.scan(cy, number, join, at: supplied.workers[cy].free_since + sewing)

    free = starved.workers[cy].free_since
    starved.scan(ana, number, sleeves, at: free + sleeves_late)
    starved.scan(ben, number, bodies, at: free + bodies_late)
    starved.scan(cy, number, join, at: free + max(sleeves_late, bodies_late) + sewing)
    expect starved.station_pace(join) == supplied.station_pace(join)
  }
}

test "each repair is listed at the station that it was sent to" {
  var today = shift_with(2)
  for number in [1, 2] { sew(edit today, number, at: 600) }
  step = each(sleeves, bodies, join, inspect)
  today.send_shirt_back(2, 10, step)
  today.send_shirt_back(1, 1, bodies)
  expect today.repairs()
    == [Repair { bundle: 1, shirt: 1, step: bodies }, Repair { bundle: 2, shirt: 10, step }]
}

test "an operator who takes over a bundle isn't charged for the time that they sat idle" {
  var today = shift_with(1)
  today.move(ana, none, at: 540)  // She had the only bundle, and leaves it for Eve.
  today.scan(eve, 1, sleeves, at: 1140)
  expect today.pace(eve, sleeves).per_hour() == 60.0
}

test "an operator who finishes their bundle before moving isn't charged for the changeover" {
  var today = shift_with(2)
  today.move(eve, bodies, at: 100)
  today.scan(eve, 1, sleeves, at: 600)
  today.scan(eve, 1, bodies, at: 600 + 300 + 1200)
  expect today.pace(eve, bodies).per_hour() == 30.0
}

test "a held bundle is in no pile and can't be scanned, and comes back where its parts had got to" {
  var today = shift_with(3)
  today.scan(ana, 2, sleeves, at: 600)
  today.hold(2)
  expect today.pile(bodies) == [1, 3] and today.cut_shirts() == 30
  expect today.scan(ben, 2, bodies, at: 800) fails :on_hold(2)
  expect today.cut(2, 10, at: 800) fails :bundle_exists(2)

  today.release(2, at: 900)
  expect today.pile(sleeves) == [1, 3] and today.pile(bodies) == [1, 2, 3]
}

test "only an unfinished bundle on the line can be held, and only a held one released" {
  var today = shift_with(3)
  sew(edit today, 1, at: 600)
  today.hold(2)
  expect today.hold(1) fails :already_done(1)
  expect today.hold(2) fails :on_hold(2)
  expect today.hold(4) fails :no_bundle(4)
  expect today.release(each(1, 3, 4), at: 700) fails :not_on_hold(_)
}

test "a released bundle isn't timed in the piles that it returns to, but is further on" {
  var today = shift_with(1)
  today.scan(ana, 1, sleeves, at: 600)
  today.hold(1)
  today.release(1, at: 5000)
  today.scan(ben, 1, bodies, at: each(5000, 5600))
  today.scan(cy, 1, join, at: today.workers[ben].free_since + 900)
  expect today.workers[ben].timings == [] and today.station_pace(join) == 40.0
}

test "a release only stops a bundle from being timed in that shift" {
  var today = shift_with(1), tomorrow = shift_with(0)
  today.hold(1)
  today.release(1, at: 600)
  for number, bundle in today.leftovers() { tomorrow.carry_in(number, bundle) }
  tomorrow.scan(ben, 1, bodies, at: 900)
  expect tomorrow.station_pace(bodies) == 40.0
}

test "an expected bundle is no work until it's cut, and its wait isn't timed" {
  var today = shift_with(1)
  expect today.expect_bundle(1, due_after(0)) fails :bundle_exists(1)
  today.expect_bundle(2, due_after(0))
  today.scan(ben, 1, bodies, at: 600)
  expect today.pile(bodies) == [] and today.cut_shirts() == 10 and today.expected_shirts() == 10
  expect today.scan(ben, 2, bodies, at: 700) fails :not_arrived(2)
  expect today.hold(2) fails :not_arrived(2)

  today.cut(2, 10, at: 5000)
  today.scan(ben, 2, bodies, at: 5600)
  expect today.station_pace(bodies) == 60.0 and today.expected_shirts() == 0
}

test "only an expected or held bundle can be taken off, and the others keep their order" {
  var today = shift_with(4)
  today.expect_bundle(5, due_after(0))
  today.hold(1)
  expect today.take_off(each(2, 6)) fails :not_expected_or_held(_)

  for number in [1, 5] { today.take_off(number) }
  expect today.pile(bodies) == [2, 3, 4] and today.cut_shirts() == 30 and today.expected.is_empty()
}

test "a bundle that's sent back has to be sewn again from there, as often as it's sent" {
  var today = at_inspection()
  for at in [700, 800] {
    today.send_bundle_back(1, bodies, at)
    expect today.bundles[1].done_at == Map.of_pairs([(sleeves, 600)]) and today.pile(bodies) == [1]
    expect today.scan(di, 1, inspect, at) fails :not_ready(1, [2])
    expect today.scan(cy, 1, join, at) fails :not_ready(1, [1])
    today.scan(ben, 1, bodies, at)
    today.scan(cy, 1, join, at)
  }

  today.scan(di, 1, inspect, at: 900)
  expect today.finished_shirts() == 10
}

test "only an unfinished bundle on the line can be sent back, and only to where it has a scan" {
  var today = shift_with(3)
  sew(edit today, 1, at: 600)
  for number in [2, 3] { today.scan(ben, number, bodies, at: 600) }
  today.hold(2)
  today.expect_bundle(4, due_after(0))
  expect today.send_bundle_back(1, each(bodies, inspect), at: 700) fails :already_done(1)
  expect today.send_bundle_back(2, bodies, at: 700) fails :on_hold(2)
  expect today.send_bundle_back(3, each(sleeves, join), at: 700) fails :not_scanned(3, _)
  expect today.send_bundle_back(4, bodies, at: 700) fails :not_arrived(4)
  expect today.send_bundle_back(5, bodies, at: 700) fails :no_bundle(5)
}

test "a released bundle that's sent back is timed where it's sewn again, but not elsewhere" {
  var today = shift_with(1)
  today.hold(1)
  today.release(1, at: 0)
  today.scan(ben, 1, bodies, at: 100)
  today.send_bundle_back(1, bodies, at: 100)
  today.scan(ben, 1, bodies, at: 1000)
  today.scan(ana, 1, sleeves, at: 1000)
  expect today.station_pace(bodies) == 40.0 and today.workers[ana].timings == []

  today.hold(1)
  today.release(1, at: 1000)
  today.send_bundle_back(1, bodies, at: 1000)
  today.scan(ben, 1, bodies, at: 1900)
  today.scan(cy, 1, join, at: 2800)
  expect today.station_pace(join) == 40.0
}

test "a bundle that was sent back is ready from the start of the next shift" {
  var today = at_inspection(), tomorrow = shift_with(0)
  today.send_bundle_back(1, bodies, at: 20_000)
  for number, bundle in today.leftovers() { tomorrow.carry_in(number, bundle) }
  expect tomorrow.pile(inspect) == [] and tomorrow.pile(sleeves) == []
  tomorrow.scan(ben, 1, bodies, at: 900)
  expect tomorrow.station_pace(bodies) == 40.0
}

// She may finish a bundle at her old station on the way.
test "whenever someone who was moved first scans, just their next bundle is timed, from that scan" (
  on_the_way: u8?,
  first_took: u8,
  next_took: u16,
) {
  var today = shift_with(2), now = 1000
  today.move(eve, bodies, now)
  if on_the_way is some(took) {
    now += took
    today.scan(eve, 1, sleeves, now)
  }

  now += 4 * Int(first_took)
  today.scan(eve, 1, bodies, now)
  today.scan(eve, 2, bodies, now + next_took)
  expect today.workers[eve].timings.map(timing => timing.worked) == [Int(next_took)]
}
