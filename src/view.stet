// How the screen is put together, and what each key does.
import extra/term_ui as ui
import extra/tui { Run }
import ./app { App }
import ./board { bad, bold, dim, show_runs }
import ./details
import ./events { Entry }
import ./keys
import ./moves
import ./waiting
import ./wording

const warning_time = 20s
const most_entries_shown = 10

// With less room than this, the stations get all of it.
const rows_for_details = 13

// This runs again after every key or timer, so change the state only inside a handler, such as
// `if ui.is_pressed(…)` or `if ui.every(…)`. The caller adds any keys of its own, and then calls
// `keys.take_strays`.
pub fn show(edit state: App, now: Moment) {
  claim state.will_save_changes(old state)

  keys.take_tickets(edit state, now)
  board.header(state)
  ui.with_size((columns, rows) => {
    state.selected = board.stations(state, columns)
    if rows >= rows_for_details { details.show(state) }
    if rows >= rows_for_details or rows > 1 + state.outlook.stations.size { ui.separator() }
  })

  moves.advice_lines(state)
  entry_line(state)
  status_line(edit state)

  if ui.every("clock", 1s) { state.refresh(now) }
  supervisor_keys(edit state, now)
  moves.dialog(edit state, now)
  undo_dialog(edit state, now)
  waiting.dialog(edit state, now)
}

// True when n is pressed once the shift is over. Whoever calls `show` has to act on it.
pub fn asks_for_next_shift(state: App, now: Moment) -> Bool {
  state.journal.hours.phase(now) is :over and ui.is_pressed(:char('n'), help: "next")
}

fn supervisor_keys(edit state: App, now: Moment) {
  claim state.will_save_changes(old state)

  if ui.is_pressed(:char('b'), help: "bundles") { state.submit(:cut, now) }
  if ui.is_pressed(:char('e'), help: "expect") { state.submit(:expected, now) }
  if ui.is_pressed(:char('h'), help: "hold") { state.submit(:hold, now) }
  if ui.is_pressed(:char('g'), help: "release") { state.submit(:release, now) }
  if ui.is_pressed(:char('t'), help: "take off") { state.submit(:take_off, now) }
  if ui.is_pressed(:char('r'), help: "repair") { state.submit(:send_back(state.selected), now) }
  if ui.is_pressed(:char('f'), help: "fixed") { state.submit(:pass, now) }
  if ui.is_pressed(:char('w'), help: "list") { state.is_waiting_list_open = true }

  if state.outlook.suggestion?.move.to is some(step) and ui.is_pressed(:char('m'), help: "move") {
    state.open_moves(step)
  }

  if ui.is_pressed(:char('c'), help: "crew") { state.open_moves(state.selected) }
  if ui.is_pressed(:char('u'), help: "undo") {
    // With nothing to undo it's a stray letter, like any other key that's out of use.
    if state.journal.latest() is none { state.type_char('u', now) } else { state.open_undo() }
  }

  if ui.is_pressed(:escape) { (state.typed, state.warning) = ("", "") }
  if ui.is_pressed(:char('q'), help: "quit") { ui.quit() }
}

// What's being typed, and the latest entry.
fn entry_line(state: App) {
  latest = state.journal.latest().map(entry => entry_text(state, entry)) else ""
  show_runs([
    Run { text: " Scan › " },
    Run { text: "{state.typed}_".pad_end(15), style: bold },
    Run { text: " {latest}", style: dim },
  ])
}

fn entry_text(state: App, entry: Entry) -> Text {
  what = wording.describe(entry.event, state.journal.shift.line, state.local)
  "{board.clock(state, entry.at)} {what}"
}

fn undo_dialog(edit state: App, now: Moment) {
  claim state.will_save_changes(old state)

  menu = state.undo_menu else return
  ui.dialog("undo", "Undo an entry", width: :fixed(62), () => {
    rows = min(menu.positions.size, most_entries_shown)
    chosen = ui.list("entries", menu.positions.size, menu.chosen, height: :fixed(rows), row => {
      ui.label(entry_text(state, state.journal.entries[menu.positions[row]]))
    })

    if edit state.undo_menu is some(open) { open.chosen = chosen }

    if ui.is_pressed(:char('y'), help: "undo it") { state.accept_undo(now) }
    if ui.is_pressed(:escape, help: "cancel") { state.undo_menu = none }
    keys.take_strays(edit state, now)
    ui.key_help()
  })
}

fn status_line(edit state: App) {
  if state.saving is :failed(reason) { ui.label(" NOT SAVED, still trying: {reason}", style: bad) }
  if state.warning.is_empty() { return ui.row(padding: (1, 0), () => ui.key_help()) }
  ui.text(" {state.warning}", style: bad)

  // The timer is named after the warning, so a new warning gets its full time.
  if ui.after(state.warning, warning_time) { state.warning.clear() }
}
