// How keys and pasted text reach the entry line.
import extra/term_ui as ui
import ./app { App }

// Tickets are taken before anything else sees a key, since operators scan whatever is on the
// screen.
pub fn take_tickets(edit state: App, now: Moment) {
  claim state.will_save_changes(old state)

  ui.intercept_keys(event => {
    match event {
      :key(:char(char), :plain) if char is '0'..='9' | '-' => state.type_char(char, now)
      :key(:enter, _) | :key(:char('j'), :ctrl) => state.type_char('\n', now)
      :key(:backspace, _) => _ = state.typed.pop()
      :paste(text) => for char in text.chars { state.type_char(char, now) }
      else => return false
    }

    true
  })
}

// Takes any character that no shortcut has, so that it isn't dropped from the middle of an entry.
// Call it after the screen's last shortcut, and after each dialog's, since a dialog gets every key.
pub fn take_strays(edit state: App, now: Moment) {
  claim state.will_save_changes(old state)

  ui.on_event(event => {
    match event {
      :key(:char(char), :plain) => state.type_char(char, now)
      :key(:char('c' | 'l' | 'z'), :ctrl) => return false  // These quit, redraw and suspend.

      // These can't be printed. An escape sequence is a key or the terminal's reply, and not text.
      :key(:char(_) | :tab, _) => state.type_char(' ', now)
      :unknown(bytes) if not bytes.starts_with("\x1b") => state.type_char(' ', now)
      else => return false
    }

    true
  })
}
