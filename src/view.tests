import ./samples { minute }
import ./screens/helpers {
  escape, example_board, press, render, screen_after, select, with_slow_bodies,
}

test "the board shows the totals, and each station's pile, pace and status" {
  screen = screen_after("")
  expect screen.contains("08:50 · 7h 10m of work left")
  expect screen.contains("Finished 10 Likely by 16:30 230 In repair 0 Cut 1000")
  expect screen.contains("2 │ ● Bodies ◆ Ben 980 ■■■■■■■+ 30/h 50% 0% SLOW")
  expect screen.contains("3 ●─╯ Join Cy 0 □□□□□□ 60/h 100% 60% OUT OF WORK")
}

test "the board follows the clock" {
  var state = with_slow_bodies(), session = ui.Session.new((80, 24))
  _ = render(edit session, edit state, minute(50))
  session.advance(1s)
  screen = render(edit session, edit state, minute(250))
  expect screen.contains("12:10 · on a break") and screen.contains("STALLED")
}

test "a screen of any size can be drawn" (columns: u8, rows: u8) {
  var state = with_slow_bodies(), session = ui.Session.new((Int(columns), Int(rows)))
  _ = render(edit session, edit state, minute(50))
}

test "a warning goes away after a while, or at Esc" {
  expect not screen_after("3-9-3\r{escape}").contains("3-9-3")

  var state = with_slow_bodies(), session = ui.Session.new((80, 24))
  session.send_keys("b")
  expect render(edit session, edit state, minute(50)).contains("Type FIRST-LAST")
  session.advance(warning_time)
  expect not render(edit session, edit state, minute(50)).contains("Type FIRST-LAST")
}

test "a joining step's details say which parts it's waiting for" {
  screen = screen_after(select(3))
  expect screen.contains("Crew Cy #3 60/h\nReady nothing, waiting for Bodies\n")
  expect screen.contains("Apart bundles 3 to 8 not through Bodies")
}

test "a station's details list its pile and its repairs" {
  expect screen_after("1-7r").contains("Ready bundles 9 to 100\nRepair 1-7\n")
  expect not screen_after("1-7r{select(2)}").contains("Repair 1-7")
}

test "no keys or clicks break the board" (choices: List<u8>) {
  set_time_limit(120s)
  var state = with_slow_bodies(), session = ui.Session.new((80, 24))
  _ = render(edit session, edit state, minute(50))
  for choice in choices {
    events = session.active_events()
    session.send_event(events[choice % events.size])
    _ = render(edit session, edit state, minute(50))
    expect state.outlook == App.new(state.journal, state.local, minute(50)).outlook
  }
}

test "a small screen still shows every station's status" {
  var state = with_slow_bodies(), session = ui.Session.new((56, 14))
  screen = render(edit session, edit state, minute(50))
  expect ["Bodies ◆", "SLOW", "Inspect", "OUT OF WORK"].all(text => screen.contains(text))
}

test "Late stands out from the other totals" {
  var state = example_board(), session = ui.Session.new((80, 24))
  _ = press(edit state, "1b1h2-2-0800e")
  frame =
    session.render((edit provider) => with ui.View = edit provider { show(edit state, minute(0)) })

  expect frame.runs()[2].filter(run => run.style == board.late).map(run => run.text) == ["Late 10"]
}

test "a pile is drawn up to eight bundles, and under 76 columns it goes, with Who and Idle" {
  var state = example_board(), wide = ui.Session.new((76, 24)), narrow = ui.Session.new((75, 24))
  _ = press(edit state, "1-8b")
  expect render(edit wide, edit state, minute(0)).lines()[4].contains(" 80 ■■■■■■■■ ")
  _ = press(edit state, "9b")
  expect render(edit wide, edit state, minute(0)).lines()[4].contains(" 90 ■■■■■■■+ ")

  screen = render(edit narrow, edit state, minute(0))
  expect screen.lines()[3].words().list() == ["#", "Operation", "Pile", "Pace", "Std", "Status"]
  expect not screen.contains("■")
}
