import zone { Zone }
import ./app { App }
import ./bundle { Seconds, Shirt }
import ./days { any_day }
import ./events { cut, scan }
import ./hours { Span }
import ./journal { Action, Four, after_actions, next_day }
import ./samples { empty_journal, inspect, minute, with_bundles }

test "a saved shift reads back the same" (actions: List<(Action, u8)>) {
  today = after_actions(actions)
  expect decode(encode(today)) == today
}

test "any day's shift reads back the same, and so does the one after it" (seed: u32) {
  today = any_day(seed).journal
  for saved in [today, next_day(today)] {
    again = decode(encode(saved))
    expect again == saved and again.shift.bundles.keys() == saved.shift.bundles.keys()
  }
}

// The board saved this file, so don't edit it. It has carried bundles and every kind of entry.
const saved_shift: [u8] = embed "../test/saved/shift-0002.json"

test "a file with every kind of entry opens, and is saved again byte for byte" {
  opened = decode(saved_shift)
  expect [0, 1, 2].map(step => opened.shift.pile(step)) == [[5], [4], [4, 5]]
  expect "{encode(opened, 2, "an earlier run")}\n".bytes == saved_shift
}

test "a shift that was saved before bundles could be held, expected or sent back still opens" {
  var today = next_day(after_actions([(:sew(2, 1), 100)]))
  today.add(cut(2, to: 3, size: 7), minute(24 * 60))
  var saved = encode(today)
  for added in [
    `,"is_held":false`,
    `,"returned_to":[]`,
    `,"sent_back_at":[]`,
    `,"expected":[]`,
    `,"other_sizes":[]`,
  ] {
    expect saved.contains(added)
    saved = saved.replace(added, "")
  }

  expect decode(saved) == today
}

test "a file whose entries break the rules is refused" {
  var today = with_bundles(1)
  today.add(scan(1, 1, 1), minute(10))
  expect decode(encode(today).replace(`"bundle":1`, `"bundle":2`)) fails Refused {
    reason: "There's no bundle 2.",
  }

  expect decode("shopping list") fails Refused { .. }
}

test "a file whose carried bundle has skipped an operation is refused" {
  saved = encode(next_day(after_actions([(:sew(3, 1), 100)])))
  expect decode(saved.replace("[1,0],", "")) fails Refused {
    reason: "Bundle 1 has skipped an operation.",
  }
}

test "a file that carries a bundle both on the line and as expected is refused" {
  saved = encode(next_day(with_bundles(1))).replace(`"expected":[]`, `"expected":[[1,10]]`)
  expect decode(saved) fails Refused { reason: "Bundle 1 is already on the line." }
}

test "a file whose carried bundle couldn't have been left by a shift is refused" {
  saved = encode(next_day(after_actions([(:sew(4, 1), 30), (:send_shirt_back(1, 2), 31)])))
  (text, replacement) = each(
    (`"counted_earlier"`, `"sound"`),
    (`"cut_at":0`, `"cut_at":9223372036854775807`),
    (`"in_repair":2`, `"in_repair":99`),
    (`"is_held":false`, `"is_held":true`),
    (`"returned_to":[]`, `"returned_to":[0]`),
    (`"sent_back_at":[]`, `"sent_back_at":[[0,60]]`),
  )

  expect saved.contains(text)
  expect decode(saved.replace(text, replacement)) fails Refused { .. }
}

test "a file whose hours overlap is refused" {
  expect decode(encode(empty_journal()).replace("T12:30", "T08:30")) fails Refused { .. }
}

type Damage =
  | shirt(Shirt)
  | available_since(Seconds)
  | scan(Four, Seconds)
  | unscan(Four)
  | span(u8, u8)

fn damaged(today: Journal, damage: Damage, at: Size) -> Text {
  var carried = copy today.carried.bundles, hours = copy today.hours
  edit bundle = carried.get(1) else panic("it's carried")
  match damage {
    :shirt(state) => bundle.shirts[at % 3] = state
    :available_since(time) => bundle.available_since = time
    :scan(operation, time) => bundle.done_at[operation - 1 + at % 2] = time
    :unscan(operation) => _ = bundle.done_at.swap_remove(operation - 1)
    :span(start, length) => {
      from = hours.start() + 3m * Int(start)
      hours.spans[at % 2] = Span { from, to: from + 3m * Int(length) }
    }
  }

  json.encode(Saved { layout: today.shift.line.layout, hours, carried, entries: [] })
}

test "a damaged file is either refused, or gives a shift that could have been handed over" (
  steps: Four,
  damage: Damage,
  at: u8,
) {
  tomorrow = next_day(after_actions([(:sew(steps, 1), 30), (:send_shirt_back(1, 2), 31)]))
  opened = decode(damaged(tomorrow, damage, at)) catch Refused(_) { return }
  (shift, hours) = (opened.shift, opened.hours)

  expect shift.finished_shirts() == 0
  expect shift.repairs().all(repair => repair.step <= inspect)
  for _, bundle in shift.bundles {
    expect bundle.is_done(shift.line) or bundle.open_shirts() == 3
    expect bundle.available_since == 0
      and bundle.done_at.all((step, time) => step <= inspect and time == 0)
  }

  for span in hours.spans {
    expect hours.worked_by(span.to) - hours.worked_by(span.from) == (span.to - span.from).seconds()
    expect hours.start() <= span.from and span.to <= hours.end()
  }

  _ = App.new(opened, Zone.new_utc(), hours.end())
}
