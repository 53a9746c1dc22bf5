// A small line for tests. Sleeves and bodies are sewn apart, joined and then inspected, and every
// operation's standard is a minute a shirt, so ten minutes a bundle.
import time
import zone { Zone }
import ./bundle { Expected }
import ./events { cut }
import ./hours { Hours }
import ./journal { Journal }
import ./line { Line }
import ./shift { Shift }

pub const sleeves = 0
pub const bodies = 1
pub const join = 2
pub const inspect = 3

// Positions in the list of operators. A badge is one more.
pub const ana = 0
pub const ben = 1
pub const cy = 2
pub const di = 3
pub const eve = 4

pub const small_layout = """
  \{"name": "Test line", "bundle_size": 10,
   "hours": [\{"from": "08:00", "to": "12:00"}, \{"from": "12:30", "to": "16:30"}],
   "operations": [
    \{"name": "Sleeves", "seconds": 60},
    \{"name": "Bodies", "seconds": 60},
    \{"name": "Join", "seconds": 60, "after": ["Sleeves", "Bodies"]},
    \{"name": "Inspect", "seconds": 60, "after": ["Join"]}],
   "operators": [
    \{"badge": 1, "name": "Ana", "station": "Sleeves", "trained": \{"Sleeves": 100}},
    \{"badge": 2, "name": "Ben", "station": "Bodies", "trained": \{"Bodies": 100}},
    \{"badge": 3, "name": "Cy", "station": "Join", "trained": \{"Join": 100, "Bodies": 100}},
    \{"badge": 4, "name": "Di", "station": "Inspect", "trained": \{"Inspect": 100}},
    \{"badge": 5, "name": "Eve", "station": "Sleeves", "trained": \{"Sleeves": 100, "Bodies": 50}}]}
  """

// The line that comes with the program, whose break is from 12:00 to 12:30.
pub const example_layout: [u8] = embed "../example/line.json"

pub fn small_line() -> Line {
  Line.from_json(small_layout) catch e { panic("{e.reason}") }
}

// The small line at the start of a shift, with bundles 1 to `count` of ten shirts each.
pub fn shift_with(count: Int) -> Shift {
  var started = Shift.new(small_line())
  for number in 1..=count { started.cut(number, 10, at: 0) }
  started
}

// Takes a bundle through every operation at once.
pub fn sew(edit current: Shift, number: Int, at: Int) {
  for (operator, step) in [(ana, sleeves), (ben, bodies), (cy, join), (di, inspect)] {
    current.scan(operator, number, step, at)
  }
}

// So many minutes after the small line's shift starts, at 08:00.
pub fn minute(minutes: Int) -> Moment {
  (time.parse("2027-01-06T08:00:00Z") else panic("bad time")) + 1m * minutes
}

// A bundle that's due so many minutes into the morning.
pub fn due_after(minutes: Int, size: Int = 10) -> Expected {
  Expected { size, due: minute(minutes), due_at: 60 * minutes }
}

// A time on the same day, such as "12:30".
pub fn clock(time_of_day: Str) -> Moment {
  time.parse("2027-01-06T{time_of_day}:00Z") else panic("bad time")
}

pub fn fresh_journal(line: Line) -> Journal {
  Journal.new(line, Hours.upcoming(line.layout.hours, Zone.new_utc(), minute(0)))
}

pub fn empty_journal() -> Journal { fresh_journal(small_line()) }

// The small line, with bundles 1 to `count` of ten shirts each added at the start of the shift.
pub fn with_bundles(count: Int) -> Journal {
  var today = empty_journal()
  today.add(cut(1, to: count), minute(0)) catch e { panic("{e.reason}") }
  today
}
