// How the screen is put together, and what each key does.
import extra/term_ui as ui
import ./app { App }
import ./board

// This runs again after every key or timer, so change the state only inside a handler, such as
// `if ui.is_pressed(…)` or `if ui.every(…)`.
pub fn show(edit state: App, now: Moment) {
  board.header(state)
  ui.separator()
  state.selected = board.stations(state)
  ui.key_help()

  if ui.every("clock", 1s) { state.refresh(now) }
  if ui.is_pressed(:char('q'), help: "quit") { ui.quit() }
}
