import zone { Zone }
import ./bundle { Expected }
import ./events {
  BundleFault, cut, expect_bundles, hold, move, pass, release, scan, send_bundle_back,
  send_shirt_back, take_off,
}
import ./forecast
import ./samples {
  ana, ben, bodies, empty_journal, eve, inspect, join, minute, sleeves, small_layout, with_bundles,
}
import ./shift_file
import ./wording

fn reason(event: Event) -> Text {
  var today = with_bundles(2)
  today.add(event, minute(10)) catch e { return e.reason }
  wording.describe(event, today.shift.line, Zone.new_utc())
}

test "an event is described, or refused with a reason" {
  expect reason(scan(2, 1, 2)) == "Ben finished bundle 1 at Bodies"
  expect reason(scan(9, 1, 2)) == "Nobody has badge 9."
  expect reason(scan(2, 1, 5)) == "There's no operation 5."
  expect reason(scan(2, 1, 0)) == "There's no operation 0."
  expect reason(scan(2, 1, 1)) == "Ben isn't trained for Sleeves."
  expect reason(scan(3, 1, 3)) == "Bundle 1 hasn't been scanned at Sleeves and Bodies."
  expect reason(move(5, 2)) == "Eve moved to Bodies"
  expect reason(move(5, none)) == "Eve left the line"
}

test "if one bundle of several is refused, none is cut" {
  var today = empty_journal()
  today.add(cut(5), minute(0))
  expect today.add(cut(1, to: 9), minute(1)) fails Refused { .. }
  expect today.shift.bundles.keys() == [5] and today.entries.size == 1
}

test "lunch doesn't lower a pace" {
  var today = empty_journal()
  today.add(cut(1), minute(235))
  today.add(scan(2, 1, 2), minute(275))
  expect today.shift.station_pace(bodies) == 60.0
}

test "lunch takes in its first instant, and not its last" {
  (at, is_timed) = each(
    (minute(240) - 1us, true),
    (minute(240), false),
    (minute(270) - 1us, false),
    (minute(270), true),
  )

  var today = with_bundles(1)
  today.add(scan(2, 1, 2), at)
  expect (today.shift.timed_pace(ben, bodies) is not none) == is_timed
}

test "after a scan at lunch, the next bundle is only timed if it arrived after work resumed" {
  (arrival, is_timed) = each((230, false), (260, false), (270, false), (271, true))
  var today = with_bundles(1)
  today.add(scan(2, 1, 2), minute(245))
  today.add(cut(2), minute(arrival))
  today.add(scan(2, 2, 2), minute(285))
  expect (today.shift.timed_pace(ben, bodies) is not none) == is_timed
}

test "a scan at lunch costs just one more timing, and none of anyone else's" {
  var today = with_bundles(4)
  for (badge, bundle, minutes) in [(1, 1, 245), (1, 2, 270), (5, 3, 275), (1, 4, 280)] {
    today.add(scan(badge, bundle, 1), minute(minutes))
  }

  expect today.shift.workers[ana].timings.map(timing => timing.worked / 60) == [10]
  expect today.shift.workers[eve].timings.map(timing => timing.worked / 60) == [245]
}

pub type Two = Int where 1 <= it <= 2
pub type Four = Int where 1 <= it <= 4

// Few bundles and shirts, so that the same ones come up again. `sew` scans at the first so many
// steps.
pub type Action =
  | cut(Two)
  | scan(Four, Two)
  | sew(Four, Two)
  | send_shirt_back(Two, Two)
  | pass(Two, Two)
  | move(Four, Four?)
  | expected(Two)
  | hold(Two)
  | release(Two)
  | take_off(Two)
  | send_bundle_back(Four, Two)

fn events_for(action: Action) -> List<Event> {
  match action {
    :cut(number) => [cut(number, size: 3)]
    :scan(operation, number) => [scan(operation, number, operation)]
    :sew(steps, number) => List.filled_by(steps, step => scan(step + 1, number, step + 1))
    :send_shirt_back(bundle, shirt) => [send_shirt_back(bundle, shirt, 3)]
    :pass(bundle, shirt) => [pass(bundle, shirt)]
    :move(badge, operation) => [move(badge, operation)]
    :expected(number) => [expect_bundles(number, number, size: 12, due: minute(60))]
    :hold(number) => [hold(number)]
    :release(number) => [release(number)]
    :take_off(number) => [take_off(number)]
    :send_bundle_back(operation, bundle) => [send_bundle_back(bundle, operation)]
  }
}

// The times are in any order, as if the computer's clock were being changed.
pub fn after_actions(actions: [(Action, u8)]) -> Journal {
  var today = empty_journal()
  today.add(cut(1, size: 3), minute(0))
  for (action, at) in actions {
    for event in events_for(action) {
      today.add(event, minute(3 * Int(at) - 60)) catch Refused(_) {}
    }
  }

  today
}

test "piles and output match a plain reading of the tickets" (actions: List<(Action, u8)>) {
  today = after_actions(actions)
  var tickets = Set<(Int, Int)>(), away = Set<(Int, Int)>(), held = Set<Int>()
  for entry in today.entries {
    match entry.event {
      :scan(ticket) => { expect tickets.add((ticket.bundle, ticket.operation - 1)) }
      :send_shirt_back(fault) => _ = away.add((fault.bundle, fault.shirt))
      :pass(passed) => _ = away.swap_remove((passed.bundle, passed.shirt))
      :hold(range) => {
        expect held.add(range.first) and not tickets.has((range.first, inspect))
      }
      :release(range) => _ = held.swap_remove(range.first)
      :take_off(range) => {
        _ = held.swap_remove(range.first)
        tickets.retain(ticket => ticket.0 != range.first)
        away.retain(shirt => shirt.0 != range.first)
      }
      :send_bundle_back(BundleFault { bundle, operation }) => {
        expect tickets.has((bundle, operation - 1))
        expect not held.has(bundle) and not tickets.has((bundle, inspect))
        for step in [operation - 1, join] { _ = tickets.swap_remove((bundle, step)) }
      }
      :cut(_) | :move(_) | :expected(_) | :interruption => {}
    }
  }

  for number, bundle in today.shift.bundles {
    for step in sleeves..=inspect {
      expect bundle.done_at.has(step) == tickets.has((number, step))
    }
  }

  joinable = [1, 2].filter(number => {
    tickets.has((number, sleeves))
      and tickets.has((number, bodies))
      and not tickets.has((number, join))
      and not held.has(number)
  })

  // A recut goes behind the bundles that are already there.
  expect today.shift.pile(join) == joinable.sorted_by(number => latest_cut(today, number))
  expect today.shift.repairs().size == away.size

  shirts = [(1, 1), (1, 2), (1, 3), (2, 1), (2, 2), (2, 3)]
  expect today.shift.finished_shirts()
    == shirts.count(shirt => tickets.has((shirt.0, inspect)) and not away.has(shirt))
}

fn latest_cut(today: Journal, number: Int) -> Int {
  today.entries.find_last_where(entry => entry.event is :cut(cut) and cut.first == number)
    else panic("it has been cut")
}

pub fn next_day(today: Journal) -> Journal {
  small = today.shift.line
  today.next(small, Hours.upcoming(small.layout.hours, Zone.new_utc(), today.hours.end()))
}

test "over two shifts, every shirt is finished exactly once" (actions: List<(Action, u8)>) {
  today = after_actions(actions)
  var tomorrow = next_day(today)
  expect tomorrow.shift.finished_shirts() == 0
  for number in tomorrow.shift.bundles.keys() {
    for event in events_for(:release(Two(number)))
        + events_for(:sew(4, Two(number)))
        + List.filled_by(3, index => pass(number, index + 1)) {
      tomorrow.add(event, minute(1500)) catch Refused(_) {}
    }
  }

  expect today.shift.finished_shirts() + tomorrow.shift.finished_shirts()
    == 3 * today.shift.bundles.size
  expect shift_file.decode(shift_file.encode(tomorrow)) == tomorrow
  expect next_day(tomorrow).shift.bundles.is_empty()
}

test "a shirt from yesterday's output can't be sent back and counted again today" {
  var tomorrow = next_day(after_actions([(:sew(4, 1), 30), (:send_shirt_back(1, 2), 31)]))
  expect tomorrow.add(send_shirt_back(1, 1, 3), minute(1500)) fails Refused {
    reason: "Shirt 1 of bundle 1 left in an earlier shift.",
  }
}

test "a bundle that waited overnight is timed from the start of the new shift" {
  var tomorrow = next_day(after_actions([(:sew(2, 1), 100)]))
  tomorrow.add(scan(3, 1, 3), minute(24 * 60 + 3))
  expect tomorrow.shift.station_pace(join) == 60.0
}

test "a bundle that was cut in the afternoon is ready first thing next morning" {
  var today = empty_journal()
  today.add(cut(1), minute(420))
  var tomorrow = next_day(today)
  expect forecast.likely_output(tomorrow.shift, 0, end: 1800) == 10
  tomorrow.add(scan(2, 1, 2), minute(24 * 60 + 20))
  expect tomorrow.shift.station_pace(bodies) == 30.0
}

test "a repair is handed over under the same shirt's number, at the same station" {
  steps = each(3, 4)
  tomorrow = next_day(after_actions([(:sew(steps, 1), 30), (:send_shirt_back(1, 2), 31)]))
  expect tomorrow.shift.repairs().map(each => (each.bundle, each.shirt, each.step))
    == [(1, 2, join)]
  expect tomorrow.shift.cut_shirts() == if steps == 4 { 1 } else { 3 }
}

test "bundles are handed over in the order that they were cut" {
  var today = empty_journal()
  for number in [7, 3, 5] { today.add(cut(number), minute(0)) }

  expect next_day(today).shift.pile(sleeves) == [7, 3, 5]
}

test "standard times may change under bundles, but not the operations' names or order" {
  (text, replacement, keeps_flow) = each(
    (`"seconds": 60`, `"seconds": 45`, true),
    ("Join", "Set", false),
    (`"Bodies", "seconds": 60},`, `"Bodies", "seconds": 60, "after": ["Sleeves"]},`, false),
  )

  var layout = small_layout.replace(text, replacement)
  if replacement.contains("after") {
    layout = layout.replace(`["Sleeves", "Bodies"]`, `["Bodies"]`)
  }

  edited = Line.from_json(layout)
  busy = with_bundles(1)
  expect empty_journal().next(edited, busy.hours).shift.line == edited
  if keeps_flow {
    expect busy.next(edited, busy.hours).shift.line == edited
  } else {
    expect busy.next(edited, busy.hours) fails Refused { .. }
  }
}

test "if one bundle of several can't be held or released, none is" {
  var today = with_bundles(3)
  today.add(hold(2), minute(1))
  before = copy today
  expect today.add(hold(1, to: 3), minute(2)) fails Refused { reason: "Bundle 2 is on hold." }

  expect today.add(release(2, to: 3), minute(2)) fails Refused { reason: "Bundle 3 isn't on hold." }

  expect today == before
}

test "a bundle stays held in the next shift, and isn't timed there when it's released" {
  var today = with_bundles(2)
  today.add(hold(1), minute(1))
  var tomorrow = next_day(today)
  expect tomorrow.shift.pile(bodies) == [2] and tomorrow.shift.cut_shirts() == 20

  tomorrow.add(release(1), minute(24 * 60))
  tomorrow.add(scan(2, 1, 2), minute(24 * 60 + 20))
  expect tomorrow.shift.timed_pace(ben, bodies) is none
}

test "bundles are only expected within the shift, and if none of them is on the line" {
  expect reason(expect_bundles(3, 4, size: 12, due: minute(60)))
    == "Bundles 3 to 4 due at 09:00, of 12 shirts each"
  expect reason(expect_bundles(2, 4, size: 12, due: minute(60)))
    == "Bundle 2 is already on the line."
  expect reason(expect_bundles(3, 4, size: 12, due: minute(each(-1, 511))))
    == "Bundles have to be due within the shift."
}

test "expected bundles are due at the next shift's start, even if its operations have changed" {
  var today = empty_journal()
  today.add(expect_bundles(1, 1, size: 12, due: minute(400)), minute(0))
  edited = Line.from_json(small_layout.replace("Join", "Set"))
  tomorrow = today.next(edited, next_day(today).hours)
  expect tomorrow.shift.expected.get(1) == Expected { size: 12, due: minute(24 * 60), due_at: 0 }
}

test "sending a bundle back is described, or refused with a reason" {
  var today = with_bundles(1)
  event = send_bundle_back(1, 2)
  expect reason(event) == "Bundle 1 has no scan at Bodies."
  expect reason(send_bundle_back(1, 5)) == "There's no operation 5."

  today.add(scan(2, 1, 2), minute(10))
  today.add(event, minute(20))
  expect wording.describe(event, today.shift.line, Zone.new_utc()) == "Bundle 1 sent back to Bodies"
}

test "a bundle that's sent back at lunch is timed from when work resumes" {
  var today = with_bundles(1)
  today.add(scan(2, 1, 2), minute(10))
  today.add(send_bundle_back(1, 2), minute(250))
  today.add(scan(2, 1, 2), minute(280))
  expect today.shift.workers[ben].timings.map(timing => timing.worked / 60) == [10, 10]
}

test "a bundle from yesterday can be sent back, unless it was through the last operation" {
  steps = each(3, 4)
  var tomorrow = next_day(after_actions([(:sew(steps, 1), 30), (:send_shirt_back(1, 2), 31)]))
  event = send_bundle_back(1, 3)
  if steps == 4 {
    expect tomorrow.add(event, minute(1500)) fails Refused {
      reason: "Bundle 1 is already through Inspect.",
    }
  } else {
    tomorrow.add(event, minute(1500))
    expect tomorrow.shift.pile(join) == [1] and tomorrow.shift.repairs().size == 1
  }
}
