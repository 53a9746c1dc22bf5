// Holding bundles, releasing them and taking them off.
import ../app { App }
import ../samples { clock }
import ./helpers { at_inspection, down, example_board, hem_sleeves, piles, press, refusal, select }

test "a hold leaves a station out of work, and doesn't lower its pace" {
  var state = example_board()
  _ = press(edit state, "1-3b")
  _ = press(edit state, "1-1-1\r", clock("08:08"))
  expect press(edit state, "2h", clock("08:14")).contains("Bundle 2 put on hold")
  _ = press(edit state, "1-3-1\r", clock("08:22"))
  screen = press(edit state, "", clock("09:00"))
  expect screen.contains("Likely by 16:30 20 In repair 0 Cut 30\nOn hold 10 ─")
  expect hem_sleeves(state) == "75/h 96% out_of_work" and piles(state)[2] == 20
  expect refusal(edit state, "1-2-1\r") == "1-2-1: Bundle 2 is on hold."

  expect press(edit state, "2g").contains("Bundle 2 released")
  expect state.outlook.likely == 30 and hem_sleeves(state) == "75/h 96% working"
  _ = press(edit state, "1-2-1\r4b", clock("09:03"))
  expect hem_sleeves(state) == "75/h 96% working"
  expect press(edit state, "1-4-1\r", clock("09:15")).contains("Amina #1 60/h\n")
}

test "a station doesn't say that it's waiting for a step that only a held bundle is at" {
  var state = example_board()
  expect press(edit state, "1b{select(2)}").contains("waiting for Hem sleeves")
  expect press(edit state, "1h").contains("waiting for the cutting room")
}

// Bundle 1 has reached Inspect, has its shirt 3 sent back, and is held.
fn held_at_inspection() -> App {
  var state = at_inspection()
  expect press(edit state, "1-3r1h").contains("In repair 1 Cut 10\n")
  state
}

test "a held bundle's repair can pass, but it's only finished once it's released" {
  var state = held_at_inspection()
  expect refusal(edit state, "1-4r") == "1-4: Bundle 1 is on hold."
  expect refusal(edit state, "11-1-9\r") == "11-1-9: Bundle 1 is on hold."
  expect press(edit state, "1-3f").contains("Finished 0 Likely by 16:30 0 In repair 0")
  expect press(edit state, "1g11-1-9\r").contains("Finished 10 ")
  expect refusal(edit state, "1h") == "1: Bundle 1 is already through Inspect."
  expect refusal(edit state, "1t") == "1: Bundle 1 isn't expected or on hold."
}

test "a bundle that's taken off takes its repairs with it" {
  var state = held_at_inspection()
  screen = press(edit state, "1t")
  expect screen.contains("Bundle 1 taken off") and screen.contains("In repair 0 Cut 0\n")
}

test "a recut starts with no scans, and the pace from the first one stays" {
  var state = example_board()
  _ = press(edit state, "1b")
  _ = press(edit state, "1-1-1\r", clock("08:08"))
  screen = press(edit state, "2-1-2\r{select(6)}", clock("08:16"))
  expect screen.contains("Apart bundle 1 not through Attach collar") and piles(state)[2] == 10
  expect not press(edit state, "1h", clock("08:20")).contains("Apart") and piles(state)[2] == 0
  expect press(edit state, "1t").contains("Cut 0\n")
  expect press(edit state, "1b").contains("Cut 10\n")
  expect hem_sleeves(state) == "75/h 96% working"

  _ = press(edit state, "4-1-3\r5-1-4\r6-1-5\r")
  expect state.warning == "" and piles(state)[5] == 0 and piles(state)[0] == 10
  expect state.journal.entries[4].event is :take_off(_)
  expect refusal(edit state, "u{down.repeat(4)}y").starts_with("A later entry depends")
}
