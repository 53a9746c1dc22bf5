// The paces that the board shows, around breaks, ratings and moves.
import zone { Zone }
import ../app { App }
import ../events { cut, move }
import ../samples { clock, empty_journal, minute }
import ./helpers { example_board, hem_sleeves, piles, press, restarted, select }

test "a new shift goes by ratings, and waits for the cutting room" {
  var state = App.new(empty_journal(), Zone.new_utc(), minute(50))
  expect press(edit state, "")
    .contains("Eve #5 60/h rated\nReady nothing, waiting for the cutting room")
}

test "a pace that's too quick to believe is marked as only the rating" {
  var today = empty_journal()
  today.add(cut(1), minute(49))
  var state = App.new(today, Zone.new_utc(), minute(50))
  expect press(edit state, "1-1-1\r").contains("Ana #1 60/h rated")
}

test "a trainee who has learned the job is shown at their timed pace" {
  var state = example_board(amina_rating: 30)
  _ = press(edit state, "1-60b")
  for bundle in 1..=12 {
    _ = press(edit state, "1-{bundle}-1\r", clock("08:00") + 8m * bundle)
    expect hem_sleeves(state) == "75/h 96% working"
  }
}

test "a pace gives way to the rating only above both three times that and 150% of the standard" {
  (rating, took, shown) = each(
    (30, 307s, "117/h"),
    (30, 306s, "23/h rated"),
    (100, 154s, "234/h"),
    (100, 153s, "78/h rated"),
  )

  var state = example_board(rating)
  _ = press(edit state, "1-60b")
  expect press(edit state, "1-1-1\r", clock("08:00") + took).contains("Amina #1 {shown}\n")
}

test "a slow operator who sews through lunch is still slow, even after a restart" {
  var state = example_board()
  _ = press(edit state, "1-60b", clock("11:05"))
  for bundle in 1..=10 {
    _ = press(edit state, "1-{bundle}-1\r", clock("11:05") + 10m * bundle)
    expect hem_sleeves(state) == "60/h 77% slow"
  }

  expect piles(state)[..2] == [500, 100]
  expect restarted(state).outlook == state.outlook
}

test "someone who scans nothing during lunch is timed across it" {
  var state = example_board()
  _ = press(edit state, "1-60b", clock("11:45"))
  _ = press(edit state, "1-1-1\r", clock("11:55"))
  _ = press(edit state, "1-2-1\r", clock("12:40"))
  expect hem_sleeves(state) == "48/h 61% slow"
}

test "a bundle that's scanned at lunch isn't timed, but one that arrives afterward is" {
  var state = example_board()
  _ = press(edit state, "1b", clock("11:40"))
  expect press(edit state, "1-1-1\r", clock("12:02")).contains("Amina #1 78/h rated")
  expect piles(state)[1] == 10

  _ = press(edit state, "2b", clock("12:40"))
  expect press(edit state, "1-2-1\r", clock("12:50")).contains("Amina #1 60/h\n")
}

test "a bundle that's scanned after the end is finished, and isn't timed" {
  var state = example_board()
  _ = press(edit state, "1b1-1-1\r2-1-2\r4-1-3\r5-1-4\r6-1-5\r7-1-6\r9-1-7\r", clock("16:10"))
  _ = press(edit state, "10-1-8\r", clock("16:20"))
  screen = press(edit state, "11-1-9\r{select(9)}", clock("16:35"))
  expect screen.contains("Finished 10 ") and screen.contains("Kiran #11 100/h rated")
}

test "after a scan before the shift, timing begins with the next bundle but one" {
  var state = example_board()
  _ = press(edit state, "1-60b", clock("07:45"))
  _ = press(edit state, "1-1-1\r", clock("07:55"))
  expect press(edit state, "1-2-1\r", clock("08:05")).contains("Amina #1 78/h rated")
  expect press(edit state, "1-3-1\r", clock("08:15")).contains("Amina #1 60/h\n")
}

// Amina is moved off the line, and Bo to her station.
fn with_bo_hemming(amina_left: Str, bo_moved: Str) -> App {
  var state = example_board()
  _ = press(edit state, "1-60b")
  state.enter(move(1, none), clock(amina_left))
  state.enter(move(2, 1), clock(bo_moved))
  state
}

test "someone who had begun before their move was entered isn't made to look quick" {
  var state = with_bo_hemming("09:00", "09:01")
  expect press(edit state, "2-1-1\r", clock("09:05")).contains("Bo #2 70/h rated")
  expect piles(state)[1] == 10
  _ = press(edit state, "2-2-1\r", clock("09:20"))
  expect hem_sleeves(state) == "40/h 51% slow" and restarted(state).outlook == state.outlook
}

test "someone who changes over in a break isn't made to look quick" {
  var state = with_bo_hemming("12:10", "12:10")
  expect press(edit state, "2-1-1\r", clock("12:42")).contains("Bo #2 70/h rated")
  _ = press(edit state, "2-2-1\r", clock("12:54"))
  expect hem_sleeves(state) == "50/h 64% slow"
}
