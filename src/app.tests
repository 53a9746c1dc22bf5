import ./days { any_day }
import ./events { scan }
import ./samples { minute, with_bundles }

// In the last two hours of a made-up day, so after lunch and with little time to spare.
fn late_in_the_day(seed: Int) -> App {
  day = any_day(seed)
  App.new(day.journal, Zone.new_utc(), day.journal.hours.end() - 1s * (day.end - day.now))
}

// Someone finishes a bundle, if anyone has one.
fn scan_any(edit state: App, now: Moment) {
  shift = copy state.journal.shift
  for operator, worker in shift.workers {
    step = worker.station else continue
    bundle = shift.pile(step).first() else continue
    badge = shift.line.operators[operator].badge
    return state.enter(scan(badge, bundle, step + 1), now)
  }
}

test "the move that's accepted is the one that was chosen, with the gain that was last shown" (
  seed: u32,
  station: u8,
  row: u8,
) {
  var state = late_in_the_day(seed)
  state.open_moves(station % state.journal.shift.line.operations.size)
  edit opened = state.move_menu else return
  opened.chosen = row % opened.options.size
  move = copy opened.options[opened.chosen].move

  // The line goes on while the supervisor thinks.
  now = state.outlook.now + 3m
  state.refresh(now)
  scan_any(edit state, now)
  menu = copy state.move_menu else panic("the menu is still open")
  shown = menu.options[menu.chosen]
  expect shown.move == move and shown.before == state.outlook.likely

  state.accept_move(now)
  expect state.journal.shift.workers[move.operator].station == move.to
  expect state.outlook.likely == shown.after
}

// Emptying a station can gain more, and is then listed first.
test "reviewing a suggestion opens on that very move" {
  var behind_another = 0
  for seed in 0..1000 {
    var state = late_in_the_day(seed)
    best = copy state.outlook.suggestion else continue
    state.open_moves(best.move.to else panic("a suggestion has a station"))
    menu = state.move_menu else panic("the menu didn't open")
    expect menu.options[menu.chosen] == best
    if menu.chosen > 0 { behind_another += 1 }
  }

  expect behind_another > 0
}

test "an entry brings the figures up to the time that it's made" {
  var state = App.new(with_bundles(2), Zone.new_utc(), minute(0))
  state.enter(scan(1, 1, 1), minute(10))
  expect state.outlook == App.new(state.journal, state.local, minute(10)).outlook
}
