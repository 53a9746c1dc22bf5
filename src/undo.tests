import random
import ./days { any_day }
import ./events { Event, Refused, cut, hold, release, scan, send_bundle_back }
import ./journal { Journal }
import ./samples { ben, bodies, join, minute, with_bundles }
import ./shift_file

// Undoes each hold and sending back in turn. The bundles have to be as if it had never been
// entered, and the operators as they were, but for those whose pile changes.
fn check_undos(today: Journal, now: Moment) {
  for index, entry in today.entries {
    if entry.event is not :hold(_) | :send_bundle_back(_) { continue }
    others = today.entries[..index] + today.entries[index + 1..]
    plain = Journal.replay(today.shift.line, today.hours, today.carried, others) catch Refused(_) {
      continue
    }

    var undone = copy today
    undone.undo(index, now)
    expect undone.shift.bundles == plain.shift.bundles
    expect shift_file.decode(shift_file.encode(undone)) == undone

    for operator, before in today.shift.workers {
      var after = copy before
      if before.station is some(step) and today.shift.pile(step) != plain.shift.pile(step) {
        after.lose_track(today.hours.worked_by(now))
      }

      expect undone.shift.workers[operator] == after
    }
  }
}

test "undoing a hold or a sending back changes no timing, and interrupts just the piles it changes" (
  seed: u32,
) {
  today = any_day(seed).journal
  check_undos(today, (today.entries.last()?.at else minute(0)) + 5m)
}

test "undoing a hold or a sending back changes no timing, however often its bundle had both" (
  seed: u32,
) {
  var today = with_bundles(3), rng = random.new(seed), now = minute(0)
  for _ in 0..80 {
    now += 1m * (rng.below(10) - 2)  // The clock may be set back.
    (bundle, operation) = (1 + rng.below(3), 1 + rng.below(3))
    event: Event = match rng.below(8) {
      0 => hold(bundle, to: bundle + rng.below(2))
      1 | 2 => release(bundle)
      3 | 4 => send_bundle_back(bundle, operation)
      else => scan(operation, bundle, operation)
    }

    today.add(event, now) catch Refused(_) {}
    if rng.chance(0.1) and rng.choice(today.standing()[1..]) is some(index) {
      today.undo(index, now) catch Refused(_) {}
    }
  }

  check_undos(today, now + 5m)
}

// Without the sending back, the hold would have taken from Cy's pile, and not from Ben's.
test "a later hold still interrupts the same people once a sending back is undone" {
  var today = with_bundles(2)
  for event in [scan(1, 1, 1), scan(2, 1, 2), scan(1, 2, 1), scan(2, 2, 2)] {
    today.add(event, minute(0))
  }

  today.add(cut(3), minute(0))
  today.add(send_bundle_back(1, 2), minute(0))
  today.add(hold(1), minute(5))
  for event in [scan(2, 3, 2), scan(3, 2, 3)] { today.add(event, minute(15)) }

  today.undo(6, minute(20))
  expect today.shift.timed_pace(ben, bodies) is none and today.shift.station_pace(join) == 40.0
}

test "undoing a sending back changes no timing, even if the clock was set back after it" {
  var today = with_bundles(1)
  for step in 1..=3 { today.add(scan(step, 1, step), minute(0)) }
  today.add(send_bundle_back(1, 3), minute(60))
  today.add(send_bundle_back(1, 2), minute(10))
  today.add(scan(2, 1, 2), minute(20))
  today.add(scan(3, 1, 3), minute(70))
  check_undos(today, minute(80))
}
