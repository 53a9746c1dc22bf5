// The board's advice, and the dialog in which a move is accepted.
import zone { Zone }
import ../app { App }
import ../line { Line }
import ../samples { empty_journal, example_layout, minute }
import ./helpers { down, end, escape, example_board, fresh_board, press, select, with_slow_bodies }

test "the suggested move shows its gain, and happens only at y" {
  var state = with_slow_bodies()
  expect press(edit state, "").contains("Move Eve from Sleeves: +190 shirts")
  expect press(edit state, "m\r").contains("Likely by 16:30: 230 now, 420 with this move")
  expect press(edit state, escape).contains("Likely by 16:30 230")

  screen = press(edit state, "my")
  expect screen.contains("Eve moved to Bodies") and screen.contains("Likely by 16:30 420")
}

test "operators go on scanning while the supervisor thinks over a move" {
  var state = with_slow_bodies()
  screen = press(edit state, "m2-3-2\r")
  expect screen.contains("Ben finished bundle 3 at Bodies")
  expect screen.contains("Likely by 16:30: {state.outlook.likely} now")
    and state.outlook.likely > 230
  expect press(edit state, "2-4y-2\r").contains("Ben finished bundle 4 at Bodies")
  expect state.journal.shift.crew(1) == [1, 4]
}

test "c offers other moves, and shows what they would lose" {
  var state = with_slow_bodies()
  screen = press(edit state, "{select(2)}c{down}")
  expect screen.contains("Cy from Join 60/h rated -210")
  expect screen.contains("This leaves nobody at Join.")
  expect press(edit state, "{down}y").contains("Ben left the line")
}

test "c warns, and opens no dialog, at a station that nobody is trained for" {
  var layout = Line.from_json(example_layout).layout
  layout.operators.retain(operator => operator.name != "Jamal" and operator.name != "Kiran")
  var state = fresh_board(Line.new(layout))
  expect press(edit state, "{select(9)}c").contains("Nobody is trained for Inspect.")
  expect state.move_menu is none
}

test "someone who is off the line is suggested, and listed before an equal move from a station" {
  var state = example_board()
  expect press(edit state, "1-3bc{end}y").contains("Amina left the line")
  expect press(edit state, "").contains("Move Amina onto the line: +30 shirts")

  screen = press(edit state, "c")
  below = screen.cut_text("Amina onto the line 78/h rated +30").1 else panic("she isn't listed")
  expect below.lines()[1].contains("Bo from Attach cuffs 70/h rated +30")
  expect screen.contains("That allows 5 min to change over.")
}

test "the board suggests a move for bundles that are only expected" {
  layout = example_layout.replace(`"Attach collar": 100`, `"Attach collar": 60`)
  var state = fresh_board(Line.from_json(layout))
  _ = press(edit state, "1-10b")
  expect state.outlook.likely == 100 and state.outlook.suggestion is none

  screen = press(edit state, "11-70-0900e")
  expect state.outlook.likely == 320 and screen.contains("Tightest step: Attach collar")
  expect screen.contains("Move Carmen from Attach cuffs: +200 shirts")
  expect press(edit state, "my").contains("Likely by 16:30 520 ")
}

test "with no suggestion, the board says why" {
  var state = App.new(empty_journal(), Zone.new_utc(), minute(50))
  expect press(edit state, "my").contains("No bundles to sew")
  expect press(edit state, "1-3b").contains("Every bundle should be finished")
  expect press(edit state, "4-100b").contains("No trained operator can be spared for a gain")
}

test "the board only says that every bundle should be finished if none is held or comes too late" {
  (keys, advice) = each(
    ("4-5-1500e", "Every bundle should be finished"),
    ("4-5-1600e", "No trained operator can be spared"),
    ("3h", "Only what's on hold should be left"),
    ("1-3h", "No bundles to sew"),
  )

  var state = example_board()
  expect press(edit state, "1-3b{keys}").contains(advice)
}
