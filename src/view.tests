import ./samples { clock, minute }
import ./screens/helpers {
  at_inspection, down, end, escape, example_board, hem_sleeves, piles, press, refusal, render,
  restarted, screen_after, select, totals, with_slow_bodies,
}

test "the board shows the totals, and each station's pile, pace and status" {
  screen = screen_after("")
  expect screen.contains("08:50 · 7h 10m of work left")
  expect screen.contains("Finished 10 Likely by 16:30 230 In repair 0 Cut 1000")
  expect screen.contains("2 │ ● Bodies ◆ Ben 980 ■■■■■■■+ 30/h 50% 0% SLOW")
  expect screen.contains("3 ●─╯ Join Cy 0 □□□□□□ 60/h 100% 60% OUT OF WORK")
}

test "the board follows the clock" {
  var state = with_slow_bodies(), session = ui.Session.new((80, 24))
  _ = render(edit session, edit state, minute(50))
  session.advance(1s)
  screen = render(edit session, edit state, minute(250))
  expect screen.contains("12:10 · on a break") and screen.contains("STALLED")
}

test "a screen of any size can be drawn" (columns: u8, rows: u8) {
  var state = with_slow_bodies(), session = ui.Session.new((Int(columns), Int(rows)))
  _ = render(edit session, edit state, minute(50))
}

test "a warning goes away after a while, or at Esc" {
  expect not screen_after("3-9-3\r{escape}").contains("3-9-3")

  var state = with_slow_bodies(), session = ui.Session.new((80, 24))
  session.send_keys("b")
  expect render(edit session, edit state, minute(50)).contains("Type FIRST-LAST")
  session.advance(warning_time)
  expect not render(edit session, edit state, minute(50)).contains("Type FIRST-LAST")
}

test "b adds bundles" {
  expect screen_after("101-102b103-103-7b").contains("Cut 1027")
}

test "r sends a shirt back to the selected station, and f passes it" {
  var state = with_slow_bodies()
  screen = press(edit state, "{select(2)}1-7r")
  expect screen.contains("Shirt 7 of bundle 1 sent back to Bodies")
  expect screen.contains("Finished 9 Likely by 16:30 229 In repair 1")
  expect press(edit state, "1-7f1-7f").contains("Finished 10 Likely by 16:30 230 In repair 0")
}

test "a joining step's details say which parts it's waiting for" {
  screen = screen_after(select(3))
  expect screen.contains("Crew Cy #3 60/h\nReady nothing, waiting for Bodies\n")
  expect screen.contains("Apart bundles 3 to 8 not through Bodies")
}

test "a station's details list its pile and its repairs" {
  expect screen_after("1-7r").contains("Ready bundles 9 to 100\nRepair 1-7\n")
  expect not screen_after("1-7r{select(2)}").contains("Repair 1-7")
}

test "no keys or clicks break the board" (choices: List<u8>) {
  set_time_limit(120s)
  var state = with_slow_bodies(), session = ui.Session.new((80, 24))
  _ = render(edit session, edit state, minute(50))
  for choice in choices {
    events = session.active_events()
    session.send_event(events[choice % events.size])
    _ = render(edit session, edit state, minute(50))
    expect state.outlook == App.new(state.journal, state.local, minute(50)).outlook
  }
}

test "u takes out a mistake, and not a scan that arrives meanwhile" {
  var mistaken = with_slow_bodies(), careful = with_slow_bodies()
  _ = press(edit mistaken, "2-30-2\ru1-9-1\ry")
  _ = press(edit careful, "1-9-1\r")
  expect mistaken.journal == careful.journal and mistaken.outlook == careful.outlook
}

test "an entry that later ones depend on can't be undone" {
  var state = with_slow_bodies()
  expect press(edit state, "u{end}y").contains("A later entry depends on that one")
  expect state.journal == with_slow_bodies().journal
}

test "a small screen still shows every station's status" {
  var state = with_slow_bodies(), session = ui.Session.new((56, 14))
  screen = render(edit session, edit state, minute(50))
  expect ["Bodies ◆", "SLOW", "Inspect", "OUT OF WORK"].all(text => screen.contains(text))
}

test "a hold leaves a station out of work, and doesn't lower its pace" {
  var state = example_board()
  _ = press(edit state, "1-3b")
  _ = press(edit state, "1-1-1\r", clock("08:08"))
  expect press(edit state, "2h", clock("08:14")).contains("Bundle 2 put on hold")
  _ = press(edit state, "1-3-1\r", clock("08:22"))
  screen = press(edit state, "", clock("09:00"))
  expect screen.contains("Likely by 16:30 20 In repair 0 Cut 30\nOn hold 10 ─")
  expect hem_sleeves(state) == "75/h 96% out_of_work" and piles(state)[2] == 20
  expect refusal(edit state, "1-2-1\r") == "1-2-1: Bundle 2 is on hold."

  expect press(edit state, "2g").contains("Bundle 2 released")
  expect state.outlook.likely == 30 and hem_sleeves(state) == "75/h 96% working"
  _ = press(edit state, "1-2-1\r4b", clock("09:03"))
  expect hem_sleeves(state) == "75/h 96% working"
  expect press(edit state, "1-4-1\r", clock("09:15")).contains("Amina #1 60/h\n")
}

// Bundle 1 has reached Inspect, has its shirt 3 sent back, and is held.
fn held_at_inspection() -> App {
  var state = at_inspection()
  expect press(edit state, "1-3r1h").contains("In repair 1 Cut 10\n")
  state
}

test "a held bundle's repair can pass, but it's only finished once it's released" {
  var state = held_at_inspection()
  expect refusal(edit state, "1-4r") == "1-4: Bundle 1 is on hold."
  expect refusal(edit state, "11-1-9\r") == "11-1-9: Bundle 1 is on hold."
  expect press(edit state, "1-3f").contains("Finished 0 Likely by 16:30 0 In repair 0")
  expect press(edit state, "1g11-1-9\r").contains("Finished 10 ")
  expect refusal(edit state, "1h") == "1: Bundle 1 is already through Inspect."
  expect refusal(edit state, "1t") == "1: Bundle 1 isn't expected or on hold."
}

test "a bundle that's taken off takes its repairs with it" {
  var state = held_at_inspection()
  screen = press(edit state, "1t")
  expect screen.contains("Bundle 1 taken off") and screen.contains("In repair 0 Cut 0\n")
}

test "a recut starts with no scans, and the pace from the first one stays" {
  var state = example_board()
  _ = press(edit state, "1b")
  _ = press(edit state, "1-1-1\r", clock("08:08"))
  screen = press(edit state, "2-1-2\r{select(6)}", clock("08:16"))
  expect screen.contains("Apart bundle 1 not through Attach collar") and piles(state)[2] == 10
  expect not press(edit state, "1h", clock("08:20")).contains("Apart") and piles(state)[2] == 0
  expect press(edit state, "1t").contains("Cut 0\n")
  expect press(edit state, "1b").contains("Cut 10\n")
  expect hem_sleeves(state) == "75/h 96% working"

  _ = press(edit state, "4-1-3\r5-1-4\r6-1-5\r")
  expect state.warning == "" and piles(state)[5] == 0 and piles(state)[0] == 10
  expect state.journal.entries[4].event is :take_off(_)
  expect refusal(edit state, "u{down.repeat(4)}y").starts_with("A later entry depends")
}

test "a station doesn't say that it's waiting for a step that only a held bundle is at" {
  var state = example_board()
  expect press(edit state, "1b{select(2)}").contains("waiting for Hem sleeves")
  expect press(edit state, "1h").contains("waiting for the cutting room")
}

test "an expected bundle keeps its size unless e or b gives one, even if its e is undone" {
  var state = example_board()
  expect press(edit state, "6-8-12-1000e8-9-1100e").contains("8 to 9 due at 11:00, of mixed sizes")
  expect press(edit state, "6b").contains("Bundle 6 added, of 12 shirts\n")
  expect press(edit state, "7-7-9-1100e7-9b").contains("Cut 43\n")
  expect press(edit state, "u{end}y").contains("Cut 43\n") and state.journal.entries.size == 4
}

test "the likely output takes in expected bundles, by their due time, until they're taken off" {
  var state = example_board()
  for (keys, shown) in [
    ("1-15b", "Likely 150 Cut 150"),
    ("16-60-0900e", "Likely 530 Cut 150 Expected 450"),
    ("16-60-1215e", "Likely 380 Cut 150 Expected 450"),
    ("16-60t", "Likely 150 Cut 150"),
    ("uy", "Likely 380 Cut 150 Expected 450"),
  ] {
    expect totals(press(edit state, keys)) == shown and piles(state)[0] == 150
  }

  // Working time has stood still since 12:00, but being late goes by the clock.
  expect not press(edit state, "", clock("12:14")).contains("Late")
  expect press(edit state, "", clock("12:15")).contains("Expected 450 Late 450 ")
}

test "someone who waits for late bundles is out of work, and not slow" {
  var state = example_board()
  _ = press(edit state, "1-2b3-60-0830e")
  _ = press(edit state, "1-1-1\r", clock("08:08"))
  _ = press(edit state, "1-2-1\r", clock("08:16"))
  expect not press(edit state, "", clock("08:29")).contains("Late")
  expect totals(press(edit state, "", clock("08:50"))) == "Likely 480 Cut 20 Expected 580 Late 580"
  expect hem_sleeves(state) == "75/h 96% out_of_work"
  expect refusal(edit state, "1-3-1\r").starts_with("1-3-1: Bundle 3 is expected")

  expect totals(press(edit state, "3-60b", clock("09:00"))).ends_with(" Cut 600")
  _ = press(edit state, "1-3-1\r", clock("09:08"))
  expect hem_sleeves(state) == "75/h 96% working"
}

test "a range is accepted or refused whole, with the reason" {
  var state = example_board()
  expect totals(press(edit state, "1-5b6-8-12-1000e5h"))
    == "Likely 76 Cut 50 Expected 36 On hold 10"
  for (keys, reason) in [
    ("5-9-1000e", "Bundle 5 is already on the line."),
    ("9-9-930e", "Type FIRST-LAST-HHMM"),
    ("9-9-0960e", "0960 isn't a time of day."),
    ("9-9-0759e", "from 0800 to 1630."),
    ("9-9-1631e", "from 0800 to 1630."),
    ("4-5h", "Bundle 5 is on hold."),
    ("6h", "Bundle 6 is expected"),
    ("4-5g", "Bundle 4 isn't on hold."),
    ("4-6t", "Bundle 4 isn't expected or on hold."),
    ("5-6b", "Bundle 5 is already on the line."),
  ] {
    expect refusal(edit state, keys).contains(reason)
  }

  expect totals(press(edit state, "8-9b")).ends_with("Cut 72 Expected 24 On hold 10")
  expect totals(press(edit state, "7-7-9b")).ends_with("Cut 81 Expected 12 On hold 10")
  expect totals(press(edit state, "5-6t")).ends_with("Cut 71")
}

test "Late stands out from the other totals" {
  var state = example_board(), session = ui.Session.new((80, 24))
  _ = press(edit state, "1b1h2-2-0800e")
  frame =
    session.render((edit provider) => with ui.View = edit provider { show(edit state, minute(0)) })

  expect frame.runs()[2].filter(run => run.style == board.late).map(run => run.text) == ["Late 10"]
}

// The rows that w shows.
fn waiting_list(screen: Str) -> List<Text> {
  rows = screen.lines().filter(row => row.contains("Due at ") or row.contains("On hold bundle"))
  rows.map(row => {
    from = row.find_bytes("Due at ") else row.find_bytes("On hold ") else panic("it's a row")
    "{row[from..].cut_text(" shirt").0} shirts"
  })
}

test "w lists expected bundles by due time, marking the late ones, and then held ones" {
  var state = example_board()
  expect press(edit state, "w").contains("No bundles are expected or on hold.")
  expect waiting_list(press(edit state, "{escape}1-15b16-60-0900ew"))
    == ["Due at 09:00 bundles 16 to 60 450 shirts"]

  _ = press(edit state, "{escape}7h3-4h61-62-5-0830e20-20-1215e")
  expect waiting_list(press(edit state, "w", clock("08:30"))) == [
    "Due at 08:30 LATE bundles 61 to 62 10 shirts",
    "Due at 09:00 bundles 16 to 19 40 shirts",
    "Due at 09:00 bundles 21 to 60 400 shirts",
    "Due at 12:15 bundle 20 10 shirts",
    "On hold bundles 3 to 4 20 shirts",
    "On hold bundle 7 10 shirts",
  ]
}

test "the list scrolls, takes scans while it's open, and closes at Esc" {
  var state = example_board()
  for number in 1..=30 { _ = press(edit state, "{2 * number}-{2 * number}-0900e") }

  var screen = press(edit state, "1bw")
  expect screen.contains("bundle 2 10 shirts") and not screen.contains("bundle 60 10 shirts")

  screen = press(edit state, "{end}1-1-1\r", clock("08:08"))
  expect screen.contains("bundle 60 10 shirts") and screen.contains("Amina finished bundle 1")
  expect waiting_list(press(edit state, escape)) == []
}

test "the highest bundle number can be expected, added, held, listed and taken off" {
  top = Int.max_value()
  var state = example_board()
  screen = press(edit state, "{top - 1}-{top}-0900e{top}b{top}h{top}g{top}hw")
  expect waiting_list(screen).size == 2
  expect totals(press(edit state, "{escape}{top - 1}-{top}t")) == "Likely 0 Cut 0"
}

test "r sends a whole bundle back, and it goes down the line again by ordinary tickets" {
  var state = at_inspection()
  screen = press(edit state, "{select(5)}1r{select(6)}")
  expect screen.contains("08:00 Bundle 1 sent back to Attach collar\n")
  expect screen.contains("Apart bundle 1 not through Attach collar")
  expect screen.contains("Finished 0 Likely by 16:30 10 In repair 0 Cut 10\n")
  expect piles(state) == [0, 0, 0, 0, 10, 0, 0, 0, 0]
  expect refusal(edit state, "11-1-9\r").ends_with("hasn't been scanned at Sew buttons.")
  expect refusal(edit state, "7-1-6\r").ends_with("hasn't been scanned at Attach collar.")
  expect refusal(edit state, "2-1-2\r").ends_with("was already scanned at Attach cuffs.")

  _ = press(edit state, "6-1-5\r")
  expect piles(state) == [0, 0, 0, 0, 0, 10, 0, 0, 0]
  expect refusal(edit state, "6-1-5\r").ends_with("was already scanned at Attach collar.")
  expect press(edit state, "7-1-6\r9-1-7\r10-1-8\r11-1-9\r").contains("Finished 10 ")
}

test "both parts of a bundle can be sent back, and are joined once both have been sewn again" {
  var state = at_inspection()
  expect press(edit state, "{select(8)}1r").contains("sent back to Sew buttons")
  expect refusal(edit state, "1r") == "1: Bundle 1 has no scan at Sew buttons."

  _ = press(edit state, "{select(1)}1r{select(3)}1r")
  expect piles(state) == [10, 0, 10, 0, 0, 0, 0, 0, 0]
  expect state.outlook.stations.all(each => each.unmatched.is_empty())

  _ = press(edit state, "1-1-1\r2-1-2\r")
  expect piles(state) == [0, 0, 10, 0, 0, 0, 0, 0, 0]
  _ = press(edit state, "4-1-3\r5-1-4\r6-1-5\r")
  expect piles(state) == [0, 0, 0, 0, 0, 10, 0, 0, 0]
}

test "the likely output only keeps a bundle that's sent back if there's time to sew it again" {
  var state = at_inspection(clock("16:00"))
  expect state.outlook.likely == 10
  expect press(edit state, "{select(8)}1r").contains("Likely by 16:30 10 ")
  expect piles(state)[7..] == [10, 0]
  _ = press(edit state, "uy")
  expect piles(state)[7..] == [0, 10]
  expect press(edit state, "{select(1)}1r").contains("Likely by 16:30 0 ")

  reopened = restarted(state)
  expect reopened.outlook.likely == 0 and piles(reopened)[0] == 10
}

test "timings stay when a bundle is sent back, and its new tickets are timed like any others" {
  var state = example_board()
  _ = press(edit state, "1-3b")
  _ = press(edit state, "1-1-1\r4-1-3\r", clock("08:08"))
  expect press(edit state, "1r", clock("08:12")).contains("Amina #1 75/h\n")
  expect piles(state)[..4] == [30, 0, 20, 10]
  expect press(edit state, "5-1-4\r{select(4)}", clock("08:15")).contains("Esra #5 86/h\n")

  _ = press(edit state, "1-2-1\r", clock("08:16"))
  expect press(edit state, "1-1-1\r{select(1)}", clock("08:26")).contains("Amina #1 69/h\n")
}

test "someone whose pile a bundle is sent back from isn't timed on their next one" {
  var state = example_board()
  _ = press(edit state, "1-4b")
  _ = press(edit state, "4-1-3\r", clock("08:08"))
  expect press(edit state, "5-1-4\r{select(4)}", clock("08:15")).contains("Esra #5 86/h\n")
  _ = press(edit state, "4-2-3\r", clock("08:16"))
  _ = press(edit state, "4-3-3\r", clock("08:24"))
  expect press(edit state, "{select(3)}2r", clock("08:26")).contains("2 sent back to Sew plackets")

  screen = press(edit state, "5-3-4\r{select(4)}", clock("08:33"))
  expect screen.contains("Esra finished bundle 3") and screen.contains("Esra #5 86/h\n")
  expect state.journal.shift.workers[4].timings.size == 1
}

test "a shirt stays in repair while its bundle is sewn again, and a finished bundle can't go back" {
  var state = at_inspection()
  screen = press(edit state, "1-3r{select(7)}1r")
  expect screen.contains("Likely by 16:30 9 In repair 1 ") and piles(state)[6] == 10
  expect press(edit state, "9-1-7\r10-1-8\r11-1-9\r").contains("Finished 9 ")
  expect press(edit state, "1-3f").contains("Finished 10 ")
  expect refusal(edit state, "1r") == "1: Bundle 1 is already through Inspect."
}

test "sending a bundle back is refused with the reason, and can't be undone once it's sewn again" {
  var state = example_board()
  _ = press(edit state, "1-2b1-1-1\r1h3-3-1000e")
  expect refusal(edit state, "1r") == "1: Bundle 1 is on hold."
  expect refusal(edit state, "2r") == "2: Bundle 2 has no scan at Hem sleeves."
  expect refusal(edit state, "3r") == "3: Bundle 3 is expected, but hasn't been added with b."
  expect refusal(edit state, "4r") == "4: There's no bundle 4."

  expect press(edit state, "1g1r").contains("Bundle 1 sent back to Hem sleeves")
  expect piles(state)[0] == 20
  expect press(edit state, "1-1-1\r").contains("Amina finished bundle 1")
  expect refusal(edit state, "u{down}y").starts_with("A later entry depends")
}

test "the hint for r gives both forms" {
  expect screen_after("r").contains("type BUNDLE or BUNDLE-SHIRT, such as 101-7, and then r.")
}

// Amina sews five bundles at 75/h. The rest of her pile is held at 08:40, until an undo at 09:40.
fn after_mistaken_hold() -> App {
  var state = example_board()
  _ = press(edit state, "1-60b")
  for bundle in 1..=5 {
    _ = press(edit state, "1-{bundle}-1\r", clock("08:00") + 8m * bundle)
  }

  _ = press(edit state, "6-60h", clock("08:40"))
  _ = press(edit state, "uy", clock("09:40"))
  if each(false, true) { restarted(state) } else { state }
}

test "the wait for a stall starts again when a hold is undone" {
  var state = after_mistaken_hold()
  expect piles(state)[0] == 550 and hem_sleeves(state) == "75/h 96% working"
  _ = press(edit state, "", clock("09:55"))
  expect hem_sleeves(state) == "75/h 96% working"
  _ = press(edit state, "", clock("09:57"))
  expect hem_sleeves(state) == "75/h 96% stalled"
}

test "after a hold is undone, timing begins with the next bundle but one" {
  var state = after_mistaken_hold()
  _ = press(edit state, "1-6-1\r", clock("09:48"))
  expect hem_sleeves(state) == "75/h 96% working"
  _ = press(edit state, "1-7-1\r", clock("09:58"))
  expect hem_sleeves(state) == "72/h 92% working"
}

test "the station that gets a bundle back by an undo isn't charged for the wait" {
  var state = example_board()
  _ = press(edit state, "1b")
  _ = press(edit state, "4-1-3\r{select(3)}1r", clock("08:08"))
  _ = press(edit state, "uy", clock("08:38"))
  expect piles(state)[3] == 10 and state.outlook.stations[3].status == :working
  expect press(edit state, "5-1-4\r{select(4)}", clock("08:45")).contains("Esra #5 86/h rated")
}

test "a bundle that a hold kept from being timed stays so when the hold is undone" {
  var state = example_board()
  _ = press(edit state, "1-3b")
  _ = press(edit state, "1h", clock("08:05"))
  expect press(edit state, "1-2-1\r", clock("08:13")).contains("Amina #1 78/h rated")
  expect press(edit state, "u{down}y", clock("08:15")).contains("Amina #1 78/h rated")
  expect piles(state)[0] == 20 and restarted(state).outlook == state.outlook
}

test "an undone hold isn't shown as an entry, and doesn't keep an earlier one from being undone" {
  var state = example_board()
  _ = press(edit state, "1-3b1h")
  expect press(edit state, "uy", clock("08:05")).contains("Scan › _ 08:00 Bundles 1 to 3 added")
  expect press(edit state, "uy").contains("Cut 0\n")
  expect press(edit state, "1u").contains("Scan › 1u_")
}

test "undoing a taking off, and then the hold, brings the bundles back and leaves the pace alone" {
  var state = example_board()
  _ = press(edit state, "1-7b")
  for bundle in 1..=5 {
    _ = press(edit state, "1-{bundle}-1\r", clock("08:00") + 8m * bundle)
  }

  _ = press(edit state, "6-7h", clock("08:40"))
  expect press(edit state, "6-7t", clock("09:00")).contains("Cut 50\n")
  expect press(edit state, "uy", clock("09:40")).contains("Cut 70\nOn hold 20 ─")
  expect hem_sleeves(state) == "75/h 96% out_of_work"

  _ = press(edit state, "uy")
  expect piles(state)[0] == 20 and hem_sleeves(state) == "75/h 96% working"
  expect press(edit state, "1-6-1\r", clock("09:48")).contains("Amina #1 75/h\n")
}

test "undoing a move keeps the scans that followed it, and drops their timings" {
  var state = example_board()
  expect press(edit state, "1-60bcy").contains("Bo moved to Hem sleeves")
  _ = press(edit state, "2-1-1\r", clock("08:05"))
  expect press(edit state, "2-2-1\r", clock("08:15")).contains("Bo #2 60/h\n")

  expect press(edit state, "u{down}{down}y").contains("Crew Amina #1 78/h rated\n")
  expect piles(state)[..2] == [580, 20]
  expect press(edit state, select(2)).contains("Crew Bo #2 72/h rated ")
}

test "a bundle may have one shirt, and a range that's backward or too large says why it's refused" {
  var state = example_board()
  expect press(edit state, "7-7-1b").contains("Bundle 7 added, of 1 shirt\n")
  expect refusal(edit state, "9-8b") == "9-8: The first bundle's number comes before the last's."
  expect refusal(edit state, "1-1001h") == "1-1001: Enter at most 1000 bundles at a time."
  expect refusal(edit state, "8-9-1001b") == "8-9-1001: A bundle has at most 1000 shirts."
}

test "sending a shirt back, or passing it, is refused with the reason" {
  var state = example_board()
  _ = press(edit state, "1b")
  expect refusal(edit state, "1-3r") == "1-3: Bundle 1 hasn't reached Inspect."

  state = at_inspection()
  expect refusal(edit state, "1-11r") == "1-11: Bundle 1 has no shirt 11."
  expect press(edit state, "1-3r").contains("Shirt 3 of bundle 1 sent back")
  expect refusal(edit state, "1-3r") == "1-3: Shirt 3 of bundle 1 is already in repair."
  expect press(edit state, "1-3f").contains("Shirt 3 of bundle 1 passed after repair")
  expect refusal(edit state, "1-3f") == "1-3: Shirt 3 of bundle 1 isn't in repair."
}

test "a pile is drawn up to eight bundles, and under 76 columns it goes, with Who and Idle" {
  var state = example_board(), wide = ui.Session.new((76, 24)), narrow = ui.Session.new((75, 24))
  _ = press(edit state, "1-8b")
  expect render(edit wide, edit state, minute(0)).lines()[4].contains(" 80 ■■■■■■■■ ")
  _ = press(edit state, "9b")
  expect render(edit wide, edit state, minute(0)).lines()[4].contains(" 90 ■■■■■■■+ ")

  screen = render(edit narrow, edit state, minute(0))
  expect screen.lines()[3].words().list() == ["#", "Operation", "Pile", "Pace", "Std", "Status"]
  expect not screen.contains("■")
}
