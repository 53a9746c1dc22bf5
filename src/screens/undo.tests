// Undoing entries with u.
import ../app { App }
import ../samples { clock }
import ./helpers {
  down, end, example_board, hem_sleeves, piles, press, restarted, select, with_slow_bodies,
}

test "u takes out a mistake, and not a scan that arrives meanwhile" {
  var mistaken = with_slow_bodies(), careful = with_slow_bodies()
  _ = press(edit mistaken, "2-30-2\ru1-9-1\ry")
  _ = press(edit careful, "1-9-1\r")
  expect mistaken.journal == careful.journal and mistaken.outlook == careful.outlook
}

test "an entry that later ones depend on can't be undone" {
  var state = with_slow_bodies()
  expect press(edit state, "u{end}y").contains("A later entry depends on that one")
  expect state.journal == with_slow_bodies().journal
}

test "undoing a move keeps the scans that followed it, and drops their timings" {
  var state = example_board()
  expect press(edit state, "1-60bcy").contains("Bo moved to Hem sleeves")
  _ = press(edit state, "2-1-1\r", clock("08:05"))
  expect press(edit state, "2-2-1\r", clock("08:15")).contains("Bo #2 60/h\n")

  expect press(edit state, "u{down}{down}y").contains("Crew Amina #1 78/h rated\n")
  expect piles(state)[..2] == [580, 20]
  expect press(edit state, select(2)).contains("Crew Bo #2 72/h rated ")
}

// Amina sews five bundles at 75/h. The rest of her pile is held at 08:40, until an undo at 09:40.
fn after_mistaken_hold() -> App {
  var state = example_board()
  _ = press(edit state, "1-60b")
  for bundle in 1..=5 {
    _ = press(edit state, "1-{bundle}-1\r", clock("08:00") + 8m * bundle)
  }

  _ = press(edit state, "6-60h", clock("08:40"))
  _ = press(edit state, "uy", clock("09:40"))
  if each(false, true) { restarted(state) } else { state }
}

test "the wait for a stall starts again when a hold is undone" {
  var state = after_mistaken_hold()
  expect piles(state)[0] == 550 and hem_sleeves(state) == "75/h 96% working"
  _ = press(edit state, "", clock("09:55"))
  expect hem_sleeves(state) == "75/h 96% working"
  _ = press(edit state, "", clock("09:57"))
  expect hem_sleeves(state) == "75/h 96% stalled"
}

test "after a hold is undone, timing begins with the next bundle but one" {
  var state = after_mistaken_hold()
  _ = press(edit state, "1-6-1\r", clock("09:48"))
  expect hem_sleeves(state) == "75/h 96% working"
  _ = press(edit state, "1-7-1\r", clock("09:58"))
  expect hem_sleeves(state) == "72/h 92% working"
}

test "the station that gets a bundle back by an undo isn't charged for the wait" {
  var state = example_board()
  _ = press(edit state, "1b")
  _ = press(edit state, "4-1-3\r{select(3)}1r", clock("08:08"))
  _ = press(edit state, "uy", clock("08:38"))
  expect piles(state)[3] == 10 and state.outlook.stations[3].status == :working
  expect press(edit state, "5-1-4\r{select(4)}", clock("08:45")).contains("Esra #5 86/h rated")
}

test "a bundle that a hold kept from being timed stays so when the hold is undone" {
  var state = example_board()
  _ = press(edit state, "1-3b")
  _ = press(edit state, "1h", clock("08:05"))
  expect press(edit state, "1-2-1\r", clock("08:13")).contains("Amina #1 78/h rated")
  expect press(edit state, "u{down}y", clock("08:15")).contains("Amina #1 78/h rated")
  expect piles(state)[0] == 20 and restarted(state).outlook == state.outlook
}

test "an undone hold isn't shown as an entry, and doesn't keep an earlier one from being undone" {
  var state = example_board()
  _ = press(edit state, "1-3b1h")
  expect press(edit state, "uy", clock("08:05")).contains("Scan › _ 08:00 Bundles 1 to 3 added")
  expect press(edit state, "uy").contains("Cut 0\n")
  expect press(edit state, "1u").contains("Scan › 1u_")
}

test "undoing a taking off, and then the hold, brings the bundles back and leaves the pace alone" {
  var state = example_board()
  _ = press(edit state, "1-7b")
  for bundle in 1..=5 {
    _ = press(edit state, "1-{bundle}-1\r", clock("08:00") + 8m * bundle)
  }

  _ = press(edit state, "6-7h", clock("08:40"))
  expect press(edit state, "6-7t", clock("09:00")).contains("Cut 50\n")
  expect press(edit state, "uy", clock("09:40")).contains("Cut 70\nOn hold 20 ─")
  expect hem_sleeves(state) == "75/h 96% out_of_work"

  _ = press(edit state, "uy")
  expect piles(state)[0] == 20 and hem_sleeves(state) == "75/h 96% working"
  expect press(edit state, "1-6-1\r", clock("09:48")).contains("Amina #1 75/h\n")
}
