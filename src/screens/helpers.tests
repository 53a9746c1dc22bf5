// What the tests of the screen share. A Session runs the view with no terminal.
import zone { Zone }
import extra/term_ui as ui
import ../app { App }
import ../events { scan }
import ../keys
import ../line { Line }
import ../samples { clock, example_layout, fresh_journal, minute, with_bundles }
import ../shift_file
import ../view

pub const down = "\x1b[B"
pub const end = "\x1b[F"
pub const escape = "\x1b"

// The keys that select a station, by its number on the screen.
pub fn select(operation: Int) -> Text { "\x1b[H{down.repeat(operation - 1)}" }

pub fn render(edit session: ui.Session, edit state: App, now: Moment) -> Text {
  frame = session.render((edit provider) => with ui.View = edit provider {
    view.show(edit state, now)
    keys.take_strays(edit state, now)
  })

  frame.text()
}

// Lets the clock reach `at`, if that's given, and types the keys. Returns the screen, with single
// spaces between its words.
pub fn press(edit state: App, keys: Str, at: Moment? = none) -> Text {
  if at is some(now) { state.refresh(now) }
  var session = ui.Session.new((80, 24))
  session.send_keys(keys, uses_alt: false)
  screen = render(edit session, edit state, state.outlook.now)
  screen.lines().map(row => row.words().list().join(" ")).join("\n")
}

// Returns why the entry was refused, and checks that it changed nothing.
pub fn refusal(edit state: App, keys: Str) -> Text {
  before = copy state.journal
  _ = press(edit state, "{escape}{keys}")
  expect state.journal == before
  replace(edit state.warning, "")
}

pub fn restarted(state: App) -> App {
  App.new(shift_file.decode(shift_file.encode(state.journal)), state.local, state.outlook.now)
}

// The small line at 08:50, with 100 bundles cut. Ben takes 20 minutes over a bundle, and everyone
// else 10.
pub fn with_slow_bodies() -> App {
  var today = with_bundles(100)
  for (minutes, badge, bundle, operation) in [
    (10, 1, 1, 1),
    (10, 5, 2, 1),
    (20, 2, 1, 2),
    (20, 1, 3, 1),
    (20, 5, 4, 1),
    (30, 3, 1, 3),
    (30, 1, 5, 1),
    (30, 5, 6, 1),
    (40, 2, 2, 2),
    (40, 4, 1, 4),
    (40, 1, 7, 1),
    (40, 5, 8, 1),
    (50, 3, 2, 3),
  ] {
    today.add(scan(badge, bundle, operation), minute(minutes))
  }

  App.new(today, Zone.new_utc(), minute(50))
}

pub fn screen_after(keys: Str) -> Text {
  var state = with_slow_bodies()
  press(edit state, keys)
}

// A fresh shift on a line, at 08:00.
pub fn fresh_board(line: Line) -> App { App.new(fresh_journal(line), Zone.new_utc(), minute(0)) }

pub fn example_board(amina_rating: Int = 100) -> App {
  layout = example_layout.replace(`"Hem sleeves": 100`, "\"Hem sleeves\": {amina_rating}")
  fresh_board(Line.from_json(layout))
}

// On the example line, bundle 1 is the only one, and is scanned everywhere but Inspect.
pub fn at_inspection(at: Moment? = none) -> App {
  var state = example_board()
  _ = press(edit state, "1b1-1-1\r2-1-2\r4-1-3\r5-1-4\r6-1-5\r7-1-6\r9-1-7\r10-1-8\r", at)
  state
}

// What the board shows for Hem sleeves: its pace to the nearest shirt an hour, Std and status.
pub fn hem_sleeves(state: App) -> Text {
  shown = state.outlook.stations[0]
  "{shown.per_hour.to_fixed(0)}/h {shown.efficiency else panic("nobody is there")}% {shown.status}"
}

pub fn piles(state: App) -> List<Size> { state.outlook.stations.map(each => each.pile_shirts) }

// The likely output, Cut, and whichever of Expected, Late and On hold are shown.
pub fn totals(screen: Str) -> Text {
  rows = screen.lines()
  likely = rows[1].words().get(5) else panic("the totals are cut short")
  cut = rows[1].cut_text("Cut ").1 else panic("the totals are cut short")
  "Likely {likely} Cut {cut} {rows[2].replace("─", "")}".trim()
}
