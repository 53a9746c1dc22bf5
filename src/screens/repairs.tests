// Sending a shirt or a whole bundle back.
import ../samples { clock }
import ./helpers {
  at_inspection, down, example_board, piles, press, refusal, restarted, screen_after, select,
  with_slow_bodies,
}

test "r sends a shirt back to the selected station, and f passes it" {
  var state = with_slow_bodies()
  screen = press(edit state, "{select(2)}1-7r")
  expect screen.contains("Shirt 7 of bundle 1 sent back to Bodies")
  expect screen.contains("Finished 9 Likely by 16:30 229 In repair 1")
  expect press(edit state, "1-7f1-7f").contains("Finished 10 Likely by 16:30 230 In repair 0")
}

test "sending a shirt back, or passing it, is refused with the reason" {
  var state = example_board()
  _ = press(edit state, "1b")
  expect refusal(edit state, "1-3r") == "1-3: Bundle 1 hasn't reached Inspect."

  state = at_inspection()
  expect refusal(edit state, "1-11r") == "1-11: Bundle 1 has no shirt 11."
  expect press(edit state, "1-3r").contains("Shirt 3 of bundle 1 sent back")
  expect refusal(edit state, "1-3r") == "1-3: Shirt 3 of bundle 1 is already in repair."
  expect press(edit state, "1-3f").contains("Shirt 3 of bundle 1 passed after repair")
  expect refusal(edit state, "1-3f") == "1-3: Shirt 3 of bundle 1 isn't in repair."
}

test "the hint for r gives both forms" {
  expect screen_after("r").contains("type BUNDLE or BUNDLE-SHIRT, such as 101-7, and then r.")
}

test "r sends a whole bundle back, and it goes down the line again by ordinary tickets" {
  var state = at_inspection()
  screen = press(edit state, "{select(5)}1r{select(6)}")
  expect screen.contains("08:00 Bundle 1 sent back to Attach collar\n")
  expect screen.contains("Apart bundle 1 not through Attach collar")
  expect screen.contains("Finished 0 Likely by 16:30 10 In repair 0 Cut 10\n")
  expect piles(state) == [0, 0, 0, 0, 10, 0, 0, 0, 0]
  expect refusal(edit state, "11-1-9\r").ends_with("hasn't been scanned at Sew buttons.")
  expect refusal(edit state, "7-1-6\r").ends_with("hasn't been scanned at Attach collar.")
  expect refusal(edit state, "2-1-2\r").ends_with("was already scanned at Attach cuffs.")

  _ = press(edit state, "6-1-5\r")
  expect piles(state) == [0, 0, 0, 0, 0, 10, 0, 0, 0]
  expect refusal(edit state, "6-1-5\r").ends_with("was already scanned at Attach collar.")
  expect press(edit state, "7-1-6\r9-1-7\r10-1-8\r11-1-9\r").contains("Finished 10 ")
}

test "both parts of a bundle can be sent back, and are joined once both have been sewn again" {
  var state = at_inspection()
  expect press(edit state, "{select(8)}1r").contains("sent back to Sew buttons")
  expect refusal(edit state, "1r") == "1: Bundle 1 has no scan at Sew buttons."

  _ = press(edit state, "{select(1)}1r{select(3)}1r")
  expect piles(state) == [10, 0, 10, 0, 0, 0, 0, 0, 0]
  expect state.outlook.stations.all(each => each.unmatched.is_empty())

  _ = press(edit state, "1-1-1\r2-1-2\r")
  expect piles(state) == [0, 0, 10, 0, 0, 0, 0, 0, 0]
  _ = press(edit state, "4-1-3\r5-1-4\r6-1-5\r")
  expect piles(state) == [0, 0, 0, 0, 0, 10, 0, 0, 0]
}

test "the likely output only keeps a bundle that's sent back if there's time to sew it again" {
  var state = at_inspection(clock("16:00"))
  expect state.outlook.likely == 10
  expect press(edit state, "{select(8)}1r").contains("Likely by 16:30 10 ")
  expect piles(state)[7..] == [10, 0]
  _ = press(edit state, "uy")
  expect piles(state)[7..] == [0, 10]
  expect press(edit state, "{select(1)}1r").contains("Likely by 16:30 0 ")

  reopened = restarted(state)
  expect reopened.outlook.likely == 0 and piles(reopened)[0] == 10
}

test "timings stay when a bundle is sent back, and its new tickets are timed like any others" {
  var state = example_board()
  _ = press(edit state, "1-3b")
  _ = press(edit state, "1-1-1\r4-1-3\r", clock("08:08"))
  expect press(edit state, "1r", clock("08:12")).contains("Amina #1 75/h\n")
  expect piles(state)[..4] == [30, 0, 20, 10]
  expect press(edit state, "5-1-4\r{select(4)}", clock("08:15")).contains("Esra #5 86/h\n")

  _ = press(edit state, "1-2-1\r", clock("08:16"))
  expect press(edit state, "1-1-1\r{select(1)}", clock("08:26")).contains("Amina #1 69/h\n")
}

test "someone whose pile a bundle is sent back from isn't timed on their next one" {
  var state = example_board()
  _ = press(edit state, "1-4b")
  _ = press(edit state, "4-1-3\r", clock("08:08"))
  expect press(edit state, "5-1-4\r{select(4)}", clock("08:15")).contains("Esra #5 86/h\n")
  _ = press(edit state, "4-2-3\r", clock("08:16"))
  _ = press(edit state, "4-3-3\r", clock("08:24"))
  expect press(edit state, "{select(3)}2r", clock("08:26")).contains("2 sent back to Sew plackets")

  screen = press(edit state, "5-3-4\r{select(4)}", clock("08:33"))
  expect screen.contains("Esra finished bundle 3") and screen.contains("Esra #5 86/h\n")
  expect state.journal.shift.workers[4].timings.size == 1
}

test "a shirt stays in repair while its bundle is sewn again, and a finished bundle can't go back" {
  var state = at_inspection()
  screen = press(edit state, "1-3r{select(7)}1r")
  expect screen.contains("Likely by 16:30 9 In repair 1 ") and piles(state)[6] == 10
  expect press(edit state, "9-1-7\r10-1-8\r11-1-9\r").contains("Finished 9 ")
  expect press(edit state, "1-3f").contains("Finished 10 ")
  expect refusal(edit state, "1r") == "1: Bundle 1 is already through Inspect."
}

test "sending a bundle back is refused with the reason, and can't be undone once it's sewn again" {
  var state = example_board()
  _ = press(edit state, "1-2b1-1-1\r1h3-3-1000e")
  expect refusal(edit state, "1r") == "1: Bundle 1 is on hold."
  expect refusal(edit state, "2r") == "2: Bundle 2 has no scan at Hem sleeves."
  expect refusal(edit state, "3r") == "3: Bundle 3 is expected, but hasn't been added with b."
  expect refusal(edit state, "4r") == "4: There's no bundle 4."

  expect press(edit state, "1g1r").contains("Bundle 1 sent back to Hem sleeves")
  expect piles(state)[0] == 20
  expect press(edit state, "1-1-1\r").contains("Amina finished bundle 1")
  expect refusal(edit state, "u{down}y").starts_with("A later entry depends")
}
