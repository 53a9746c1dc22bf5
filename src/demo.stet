// The board on the example line, with a pretend factory behind it. Nothing is saved.
import zone { Zone }
import extra/term_ui as ui
import ./app { App }
import ./events { Cut }
import ./factory { Factory }
import ./hours { Hours }
import ./journal { Journal }
import ./keys
import ./line { Layout, Line }
import ./view

const example: [u8] = embed "../example/line.json"

// A minute passes in the factory for each second on the screen.
const frame_time = 250ms
const time_per_frame = 15s

// It opens far enough into the shift for the piles to tell a story.
const head_start = 2h
const skip_time = 30m

pub data Demo { state: App, floor: Factory, is_paused: Bool = false }

fn example_shift() -> Journal {
  layout = Layout { ..Line.from_json(example).layout, name: "DEMO · a pretend shirt line" }
  hours = Hours.upcoming(layout.hours, Zone.new_utc(), Moment.epoch())
  var today = Journal.new(Line.new(layout), hours)
  today.add(:cut(Cut { first: 101, last: 160, size: layout.bundle_size }), hours.start())
  today
}

pub fn Demo.new(seed: Int) -> Demo {
  var today = example_shift() catch _ { panic("the example line is valid") }
  var floor = Factory.new(today.hours.start(), seed)
  floor.run_for(head_start, edit today)
  Demo { state: App.new(today, Zone.new_utc(), floor.now), floor }
}

pub fn Demo.run_for(edit self, time: Duration) {
  @floor.run_for(time, edit @state.journal)
  @state.refresh(@floor.now)
}

// Skips the night, to the start of the next shift.
fn Demo.start_next(edit self) {
  claim @state.typed == old @state.typed

  same_line = @state.journal.shift.line
  hours = Hours.upcoming(same_line.layout.hours, @state.local, @floor.now)
  next = @state.journal.next(same_line, hours) catch _ { panic("the line hasn't changed") }
  @floor.start_shift(hours.start())
  @state.start_shift(next, @floor.now)
}

pub fn Demo.show(edit self) {
  view.show(edit @state, @floor.now)
  if view.asks_for_next_shift(@state, @floor.now) { @start_next() }
  if ui.every("factory", frame_time) and not @is_paused { @run_for(time_per_frame) }
  if ui.is_pressed(:char('s'), help: "skip") { @run_for(skip_time) }
  if ui.is_pressed(:char('p'), help: if @is_paused { "play" } else { "pause" }) {
    @is_paused = not @is_paused
  }

  keys.take_strays(edit @state, @floor.now)
}
