// Adding and expecting bundles, and the list that w shows.
import ../samples { clock }
import ./helpers {
  end, escape, example_board, hem_sleeves, piles, press, refusal, screen_after, totals,
}

test "b adds bundles" {
  expect screen_after("101-102b103-103-7b").contains("Cut 1027")
}

test "a bundle may have one shirt, and a range that's backward or too large says why it's refused" {
  var state = example_board()
  expect press(edit state, "7-7-1b").contains("Bundle 7 added, of 1 shirt\n")
  expect refusal(edit state, "9-8b") == "9-8: The first bundle's number comes before the last's."
  expect refusal(edit state, "1-1001h") == "1-1001: Enter at most 1000 bundles at a time."
  expect refusal(edit state, "8-9-1001b") == "8-9-1001: A bundle has at most 1000 shirts."
}

test "a range is accepted or refused whole, with the reason" {
  var state = example_board()
  expect totals(press(edit state, "1-5b6-8-12-1000e5h"))
    == "Likely 76 Cut 50 Expected 36 On hold 10"
  for (keys, reason) in [
    ("5-9-1000e", "Bundle 5 is already on the line."),
    ("9-9-930e", "Type FIRST-LAST-HHMM"),
    ("9-9-0960e", "0960 isn't a time of day."),
    ("9-9-0759e", "from 0800 to 1630."),
    ("9-9-1631e", "from 0800 to 1630."),
    ("4-5h", "Bundle 5 is on hold."),
    ("6h", "Bundle 6 is expected"),
    ("4-5g", "Bundle 4 isn't on hold."),
    ("4-6t", "Bundle 4 isn't expected or on hold."),
    ("5-6b", "Bundle 5 is already on the line."),
  ] {
    expect refusal(edit state, keys).contains(reason)
  }

  expect totals(press(edit state, "8-9b")).ends_with("Cut 72 Expected 24 On hold 10")
  expect totals(press(edit state, "7-7-9b")).ends_with("Cut 81 Expected 12 On hold 10")
  expect totals(press(edit state, "5-6t")).ends_with("Cut 71")
}

test "an expected bundle keeps its size unless e or b gives one, even if its e is undone" {
  var state = example_board()
  expect press(edit state, "6-8-12-1000e8-9-1100e").contains("8 to 9 due at 11:00, of mixed sizes")
  expect press(edit state, "6b").contains("Bundle 6 added, of 12 shirts\n")
  expect press(edit state, "7-7-9-1100e7-9b").contains("Cut 43\n")
  expect press(edit state, "u{end}y").contains("Cut 43\n") and state.journal.entries.size == 4
}

test "the likely output takes in expected bundles, by their due time, until they're taken off" {
  var state = example_board()
  for (keys, shown) in [
    ("1-15b", "Likely 150 Cut 150"),
    ("16-60-0900e", "Likely 530 Cut 150 Expected 450"),
    ("16-60-1215e", "Likely 380 Cut 150 Expected 450"),
    ("16-60t", "Likely 150 Cut 150"),
    ("uy", "Likely 380 Cut 150 Expected 450"),
  ] {
    expect totals(press(edit state, keys)) == shown and piles(state)[0] == 150
  }

  // Working time has stood still since 12:00, but being late goes by the clock.
  expect not press(edit state, "", clock("12:14")).contains("Late")
  expect press(edit state, "", clock("12:15")).contains("Expected 450 Late 450 ")
}

test "someone who waits for late bundles is out of work, and not slow" {
  var state = example_board()
  _ = press(edit state, "1-2b3-60-0830e")
  _ = press(edit state, "1-1-1\r", clock("08:08"))
  _ = press(edit state, "1-2-1\r", clock("08:16"))
  expect not press(edit state, "", clock("08:29")).contains("Late")
  expect totals(press(edit state, "", clock("08:50"))) == "Likely 480 Cut 20 Expected 580 Late 580"
  expect hem_sleeves(state) == "75/h 96% out_of_work"
  expect refusal(edit state, "1-3-1\r").starts_with("1-3-1: Bundle 3 is expected")

  expect totals(press(edit state, "3-60b", clock("09:00"))).ends_with(" Cut 600")
  _ = press(edit state, "1-3-1\r", clock("09:08"))
  expect hem_sleeves(state) == "75/h 96% working"
}

// The rows that w shows.
fn waiting_list(screen: Str) -> List<Text> {
  rows = screen.lines().filter(row => row.contains("Due at ") or row.contains("On hold bundle"))
  rows.map(row => {
    from = row.find_bytes("Due at ") else row.find_bytes("On hold ") else panic("it's a row")
    "{row[from..].cut_text(" shirt").0} shirts"
  })
}

test "w lists expected bundles by due time, marking the late ones, and then held ones" {
  var state = example_board()
  expect press(edit state, "w").contains("No bundles are expected or on hold.")
  expect waiting_list(press(edit state, "{escape}1-15b16-60-0900ew"))
    == ["Due at 09:00 bundles 16 to 60 450 shirts"]

  _ = press(edit state, "{escape}7h3-4h61-62-5-0830e20-20-1215e")
  expect waiting_list(press(edit state, "w", clock("08:30"))) == [
    "Due at 08:30 LATE bundles 61 to 62 10 shirts",
    "Due at 09:00 bundles 16 to 19 40 shirts",
    "Due at 09:00 bundles 21 to 60 400 shirts",
    "Due at 12:15 bundle 20 10 shirts",
    "On hold bundles 3 to 4 20 shirts",
    "On hold bundle 7 10 shirts",
  ]
}

test "w's list scrolls, takes scans while it's open, and closes at Esc" {
  var state = example_board()
  for number in 1..=30 { _ = press(edit state, "{2 * number}-{2 * number}-0900e") }

  var screen = press(edit state, "1bw")
  expect screen.contains("bundle 2 10 shirts") and not screen.contains("bundle 60 10 shirts")

  screen = press(edit state, "{end}1-1-1\r", clock("08:08"))
  expect screen.contains("bundle 60 10 shirts") and screen.contains("Amina finished bundle 1")
  expect waiting_list(press(edit state, escape)) == []
}

test "the highest bundle number can be expected, added, held, listed and taken off" {
  top = Int.max_value()
  var state = example_board()
  screen = press(edit state, "{top - 1}-{top}-0900e{top}b{top}h{top}g{top}hw")
  expect waiting_list(screen).size == 2
  expect totals(press(edit state, "{escape}{top - 1}-{top}t")) == "Likely 0 Cut 0"
}
