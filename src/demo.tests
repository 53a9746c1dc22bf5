// The pretend factory knows the truth, so these tests check the board's conclusions against it.
import ./station

const collar = 4
const set_sleeves = 5

fn finished_at_end(take running: Demo) -> Int {
  var rest = running
  rest.run_for(24h)
  rest.state.journal.shift.finished_shirts()
}

test "the board blames the slow operator, and not the stations that they starve" {
  outlook = Demo.new(each(0..10)).state.outlook
  expect outlook.tightest == collar and outlook.stations[collar].status == :slow
  expect outlook.stations.count(each => station.is_slow(each.efficiency)) == 1
  expect outlook.stations[set_sleeves].idle_percent is some(idle) and idle > 40
}

test "the forecast is within a tenth of what the factory goes on to make, with or without the move" {
  var running = Demo.new(each(0..10))
  best = running.state.outlook.suggestion else panic("there's no suggestion")
  expect best.gain() > 100
  expect (finished_at_end(running) - best.before).abs() * 10 <= best.before

  running.state.open_moves(collar)
  running.state.accept_move(running.floor.now)
  expect (finished_at_end(running) - best.after).abs() * 10 <= best.after
}

test "p pauses the factory, and s skips ahead" {
  var running = Demo.new(0), session = ui.Session.new((80, 24))
  for (keys, clock) in [("", "10:00"), ("p", "10:00"), ("s", "10:30")] {
    session.send_keys(keys)
    _ = session.render((edit provider) => with ui.View = edit provider { running.show() })
    if running.is_paused { session.advance(10s) }
    frame = session.render((edit provider) => with ui.View = edit provider { running.show() })
    expect frame.text().contains("{clock} · ")
  }
}

test "taking every suggestion all day moves few people, and delivers what the first one promised" {
  var running = Demo.new(each(0..10)), moves = 0
  first = running.state.outlook.suggestion else panic("there's no suggestion")
  while running.floor.now < running.state.journal.hours.end() {
    if running.state.outlook.suggestion?.move.to is some(step) {
      running.state.open_moves(step)
      running.state.accept_move(running.floor.now)
      moves += 1
    }

    running.run_for(2m)
  }

  expect moves <= 3 and running.state.journal.shift.finished_shirts() * 100 >= first.after * 95
}

fn press(edit running: Demo, keys: Str) -> Text {
  var session = ui.Session.new((80, 24))
  session.send_keys(keys)
  session.render((edit provider) => with ui.View = edit provider { running.show() }).text()
}

test "n starts the demo's next shift, and the factory carries on with what was left" {
  var running = Demo.new(0)
  running.run_for(24h)
  ended = copy running.state.journal.shift
  expect press(edit running, "").contains("Press n")
  expect press(edit running, "n").contains("08:00 · 8h 00m of work left")

  running.run_for(24h)
  expect ended.finished_shirts() + running.state.journal.shift.finished_shirts() == 600
}

test "all day, any key that the demo says to press is one that it takes" {
  var running = Demo.new(0)
  for _ in 0..15 {
    screen = press(edit running, "s")
    key = screen.cut_text("Press ").1?.words().first() else continue
    expect screen.trim_end().lines().last() is some(help) and help.contains(" {key} ")
  }
}

test "the demo refuses an entry with a stray letter, and still takes its own keys during one" {
  var running = Demo.new(0)
  expect press(edit running, "161-1O70b").contains("161-1O70: ")
  expect press(edit running, "161-1p70b").contains("Cut 700") and running.is_paused
}

test "the factory only sews a bundle once it has come, and never one that's held or taken off" {
  var running = Demo.new(0)
  _ = press(edit running, "111-160h121-160t201-202-1100e203-203-1100e")
  running.run_for(2h)
  expect running.state.journal.shift.finished_shirts() == 100

  _ = press(edit running, "111-115g201-202b")
  expect finished_at_end(running) == 170
}

test "the factory sews a bundle again once it's sent back, and only counts it once" {
  var running = Demo.new(0)
  screen = press(edit running, "111-160h{"\x1b[B".repeat(2)}108r")
  expect screen.contains("Bundle 108 sent back to Sew plackets")
  expect running.state.outlook.stations[2].pile == [108] and running.state.outlook.likely >= 95
  expect finished_at_end(running) == 100
}

test "at 80 by 24, every total, station and key shows, even when the shift isn't saved" {
  var running = Demo.new(0)
  running.state.saving = each(:saved, :failed("the disk is full"))
  (time, extra_key) = each((0s, "m move"), (24h, "n next"))
  _ = press(edit running, "160h201-1200-1000-0900e")
  running.run_for(time)

  screen = press(edit running, "")
  expect screen.contains("Cut 600\n Expected 1000000    Late 1000000    On hold 10 ")
  for step, operation in running.state.journal.shift.line.operations {
    expect screen.lines()[4 + step].contains(operation.name)
  }

  keys = "b bundles,e expect,h hold,g release,t take off,r repair,f fixed,w list,c crew,u undo"
  for key in "{keys},q quit,s skip,p pause,{extra_key}".split(',') { expect screen.contains(key) }
}

test "an entry goes on around n in the demo too" {
  var running = Demo.new(0)
  running.run_for(24h)
  expect press(edit running, "1n61-170b").contains("Bundles 161 to 170 added")
}

test "only Esc, Backspace or sending the entry removes anything from the entry line" {
  var before = Demo.new(0)
  before.run_for(each(0s, 24h))
  _ = press(edit before, "{each("", "c", "u", "w")}14-1")
  for code in 0..128 {
    key = Char(u8(code))
    var running = copy before
    _ = press(edit running, "{key}")
    is_sent = running.state.warning.starts_with("14-1: ")  // Whatever sends it, it's refused.
    expect running.state.typed.starts_with("14-1") or is_sent or key is '\x1b' | '\x7f'
  }
}
