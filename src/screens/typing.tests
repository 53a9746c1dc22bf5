// What reaches the entry line, and what becomes of it.
import extra/term_ui as ui
import ../app { App }
import ../samples { minute }
import ./helpers {
  down, escape, example_board, piles, press, render, screen_after, with_slow_bodies,
}

fn pasted(text: Str) -> Text { "\x1b[200~{text}\x1b[201~" }

fn with_120_bundles() -> App {
  var state = example_board()
  _ = press(edit state, "1-120b")
  state
}

test "a scanned ticket moves the bundle on" {
  screen = screen_after("2-3-2\r\n")
  expect screen.contains("Ben finished bundle 3 at Bodies") and screen.contains("Join Cy 10 ■□□□□□")
}

test "a refused ticket stays in view, and doesn't spoil the next" {
  screen = screen_after("3-9-3\r2-3-2\r")
  expect screen.contains("3-9-3: Bundle 9 hasn't been scanned at Sleeves and Bodies.")
  expect screen.contains("Ben finished bundle 3 at Bodies")
}

test "a ticket can be corrected, ended by LF or pasted" {
  keys = each("2-4\x7f3-2\r", "99{escape}2-3-2\r", "2-3-2\n", pasted("1-9-1\n2-3-2\n"))
  expect screen_after(keys).contains("Ben finished bundle 3 at Bodies")
}

test "an entry with a stray character in it is refused whole, and doesn't spoil the next" {
  (keys, entry) = each(
    ("1-1O1-1\r", "1-1O1-1"),
    ("{pasted("1-1O1-1")}\r", "1-1O1-1"),
    ("1-1 1-1\r", "1-1 1-1"),
    ("{pasted("1-1b1-1")}\r", "1-1b1-1"),
    ("121-1O30b", "121-1O30"),
    ("1-+11-1\r", "1-+11-1"),
    ("1-11-1x\r", "1-11-1x"),
    ("1-1\t1-1\r", "1-1 1-1"),
    (pasted("1-1\t1-1\n"), "1-1 1-1"),
  )

  var state = with_120_bundles()
  screen = press(edit state, keys)
  expect screen.contains("\n{entry}: ") and screen.contains("Scan › _")
  expect screen.contains("Cut 1200") and piles(state)[0] == 1200
  expect press(edit state, "1-101-1\r").contains("Amina finished bundle 101 at Hem sleeves")
}

test "a stray character shows on the entry line, until Backspace or Esc removes it" {
  var state = with_120_bundles()
  expect press(edit state, "1-1O").contains("Scan › 1-1O_")
  expect press(edit state, "\x7f01-1\r").contains("Amina finished bundle 101 at")
  expect press(edit state, "1-é{escape}1-7-1\r").contains("Amina finished bundle 7 at")
}

test "a stray character before an entry does no harm, and nor do blanks after it" {
  keys = each("x1-5-1 \r", " 1-5-1\t\r", pasted("b 1-5-1 \u{a0}\t\r\n"))
  var state = with_120_bundles()
  expect press(edit state, keys).contains("Amina finished bundle 5 at") and state.warning == ""
  expect press(edit state, "121-130  b").contains("Cut 1300")
}

test "a bad line among pasted tickets is refused, and the others are taken" {
  var state = with_120_bundles()
  expect press(edit state, "x1-5-1 \r1-1O\x7f01-1\r").contains("Amina finished bundle 101 at")
  expect press(edit state, pasted("1-1-1\n1-2O-1\n1-3-1\n")).contains("\n1-2O-1: ")
  expect state.outlook.stations[1].pile == [1, 3, 5, 101] and piles(state)[0] == 1160
}

// There's no suggestion for m, no dialog for y, and the shift isn't over for n. b doesn't work in a
// dialog, and s is only the demo's.
test "a letter that isn't a key just then is a stray one" {
  (opening, letter) = each(("", 'm'), ("", 'y'), ("", 'n'), ("", 's'), ("c", 'b'), ("u", 'c'))
  var state = with_120_bundles()
  _ = press(edit state, "{opening}1-1{letter}1-1\r")
  expect state.warning.starts_with("1-1{letter}1-1: ") and piles(state)[0] == 1200
}

test "with nothing to undo, u is a stray letter" {
  var state = example_board()
  screen = press(edit state, "1-1u0b")
  expect screen.contains("\n1-1u0: ") and screen.contains("Cut 0")
}

// Puts `char` into a ticket after its first `at` characters, once `opening` has been pressed.
fn check_never_dropped(char: Char, at: Size, opening: Str, is_pasted: Bool) {
  if char is '0'..='9' | '-' | '\r' | '\n' { return }
  var state = with_slow_bodies(), session = ui.Session.new((80, 24))
  session.send_keys(opening)
  _ = render(edit session, edit state, minute(50))

  // Typed, these are keys: the board's, Backspace, Esc, and the terminal's Ctrl-C, Ctrl-L and
  // Ctrl-Z.
  is_key = session.active_events().has(:key(:char(char), :plain))
    or char is '\x7f' | '\x1b' | '\x03' | '\x0c' | '\x1a'
  if is_key and not is_pasted { return }

  (ticket, before) = ("2-31-2", copy state.journal)
  keys = "{ticket[..at]}{char}{ticket[at..]}\r"
  _ = press(edit state, if is_pasted { pasted(keys) } else { keys })
  expect state.journal == before and state.typed == ""
  expect state.warning.starts_with(ticket[..at]) and state.warning.contains("{ticket[at..]}: ")
}

test "no ASCII character is dropped from a ticket, typed or pasted, in a dialog or not" {
  (opening, is_pasted) = (each("", "m", "u", "w"), each(false, true))
  for code in 0..128 {
    check_never_dropped(Char(u8(code)), 1 + code % 5, opening, is_pasted)
  }
}

test "no Unicode character is dropped from a ticket" (char: Char, at: u8, is_pasted: Bool) {
  check_never_dropped(char, 1 + at % 5, "", is_pasted)
}

test "a control character outside ASCII, or a byte that isn't UTF-8, isn't dropped from a ticket" {
  check_never_dropped('\u{80}', 3, "", is_pasted: false)

  var state = with_slow_bodies(), session = ui.Session.new((80, 24))
  session.send_keys("2-3")
  session.send_event(:unknown([0xd8]))
  session.send_keys("1-2\r")
  expect render(edit session, edit state, minute(50)).contains("2-3 1-2: ")
}

test "an arrow, or an escape sequence that the board doesn't know, isn't part of a ticket" {
  sequence = each(down, "\x1b[C", "\x1b[99;99X", "\x1b[I")
  expect screen_after("2-3{sequence}1-2\r").contains("Ben finished bundle 31 at Bodies")
}
