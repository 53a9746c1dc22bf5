// Made-up lines of any shape, partway through an untidy shift. Bundles come in mixed sizes and are
// sewn in any order, people move and help each other out, shirts go back for repair, and
// bundles are expected, held, taken off or sent back.
import random { Rng }
import zone { Zone }
import ./bundle { BundleNumber, Seconds }
import ./events {
  Event, Refused, cut, expect_bundles, hold, move, pass, release, scan, send_bundle_back,
  send_shirt_back, take_off,
}
import ./hours { Hours }
import ./journal { Journal }
import ./line { Layout, Line, OperationLayout, OperatorLayout, Rating }
import ./samples { minute, small_line }

// `end` is within two hours of `now`, so that there's often more work than time.
pub data Day { journal: Journal, now: Seconds, end: Seconds }

pub fn any_day(seed: Int) -> Day {
  var rng = random.new(seed)
  made_up = any_line(edit rng)
  var today = Journal.new(made_up, Hours.upcoming(made_up.layout.hours, Zone.new_utc(), minute(0)))
  var clock = minute(rng.below(260) - 10)
  for _ in 0..rng.below(90) {
    clock += 1us * rng.below(200_000_000)
    today.add(any_event(today, clock, edit rng), clock) catch Refused(_) {}
  }

  now = today.hours.worked_by(clock + 1s * rng.below(600))
  Day { journal: today, now, end: now + 60 * rng.below(120) }
}

// Times and ratings come from a few values, so that there are ties.
fn any_line(edit rng: Rng) -> Line {
  var operations = List<OperationLayout>(), unused = List<Text>()
  steps = 1 + rng.below(5)
  for step in 0..steps {
    after = unused.filter(_ => step == steps - 1 or rng.chance(0.6))
    unused.retain(name => not after.has(name))
    unused.push("Step {step}")
    operations.push(OperationLayout { name: "Step {step}", seconds: 30 + 30 * rng.below(3), after })
  }

  var operators = List<OperatorLayout>()
  for index in 0..steps + rng.below(5) {
    home = if index < steps { index } else { rng.below(steps) }
    var trained = Map<Text, Rating>()
    for step in 0..steps {
      if step == home or rng.chance(0.6) { trained["Step {step}"] = 50 + 25 * rng.below(4) }
    }

    station: Text? = if rng.chance(0.9) { "Step {home}" } else { none }
    operators.push(OperatorLayout { badge: 50 - index, name: "Sewer {index}", station, trained })
  }

  layout = Layout {
    ..small_line().layout,
    bundle_size: 1 + rng.below(12),
    changeover_minutes: rng.below(8),
    operations,
    operators,
  }

  Line.new(layout) catch e { panic("{e.reason}") }
}

// Some of these break a rule, and are refused.
fn any_event(today: Journal, now: Moment, edit rng: Rng) -> Event {
  shift = today.shift
  operator = rng.below(shift.workers.size)
  badge = shift.line.operators[operator].badge
  elsewhere = rng.below(shift.line.operations.size)
  step = if rng.chance(0.9) { shift.workers[operator].station else elsewhere } else { elsewhere }
  number = 1 + rng.below(40)
  held = shift.bundles.filter((_, bundle) => bundle.is_held).keys()
  match rng.below(26) {
    0..=3 => cut(number, to: number + rng.below(3), size: 1 + rng.below(12))
    4 => move(badge, if rng.chance(0.8) { elsewhere + 1 } else { none })
    5 | 6 => {
      bundle = rng.choice(shift.bundles.keys()) else number
      send_shirt_back(bundle, 1 + rng.below(3), elsewhere + 1)
    }
    7 if rng.choice(shift.repairs()) is some(repair) => pass(repair.bundle, repair.shirt)
    8 | 9 => hold(one_of(shift.bundles.keys(), edit rng))
    10 => release(one_of(held, edit rng))
    11 => expect_bundles(
      number,
      number + rng.below(3),
      size: 1 + rng.below(12),
      due: now + 30m * (rng.below(8) - 1),
    )
    12 => take_off(one_of(held + shift.expected.keys(), edit rng))
    13 => {
      bundle =
        rng.choice(shift.bundles.filter((_, each) => each.done_at.has(step)).keys()) else number
      send_bundle_back(bundle, step + 1)
    }
    else => {
      bundle = rng.choice(shift.pile(step)) else number
      scan(badge, bundle, step + 1)
    }
  }
}

fn one_of(numbers: [BundleNumber], edit rng: Rng) -> BundleNumber { rng.choice(numbers) else 1 }
