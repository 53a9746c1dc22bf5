// The state of the board, and what the supervisor can do to it. There are no ports here, so the
// caller says what time it is.
import unicode
import zone { Zone }
import ./advice { Move, Projection }
import ./events { Event, Refused, Transfer }
import ./forecast
import ./journal { Journal }
import ./line { Step }
import ./station { Station }
import ./typing { Purpose }

// What the board has worked out, as of `now`. The view runs several times for each key, so this is
// only worked out again when the time or the journal changes.
pub data Outlook {
  now: Moment,
  stations: List<Station>,
  likely: Size,
  tightest: Step?,
  suggestion: Projection?,
}

// The moves that are on offer for one station. While it's open their gains are kept up to date, but
// their order stays put, so the one that's accepted is the one that was chosen.
pub data MoveMenu { step: Step, options: List<Projection>, chosen: Size }

// The positions of the entries, newest first. Scans that arrive later aren't listed, so that they
// can't push another entry under the selection.
pub data UndoMenu { positions: List<Size>, chosen: Size = 0 }

pub type Saving = saved | due | failed(reason: Text)

pub data App {
  journal: Journal,
  local: Zone,
  outlook: Outlook,
  saving: Saving = :saved,
  selected: Step = 0,
  typed: Text = "",
  // Why something was refused. It outlasts the scans that follow, so that someone can read it.
  warning: Text = "",
  move_menu: MoveMenu? = none,
  undo_menu: UndoMenu? = none,
  is_waiting_list_open: Bool = false,
}

// Any change to the journal since `before` is waiting to be saved, and nothing is called saved that
// wasn't then.
pub spec fn App.will_save_changes(self, before: App) -> Bool {
  @saving is :due or (identical(@journal, before.journal) and @saving == before.saving)
}

pub fn App.new(take current: Journal, take local: Zone, now: Moment) -> App {
  outlook = look_ahead(current, now)
  App { journal: current, local, outlook }
}

// Goes on to the next shift. The entry line stays, since a scanner may be partway through a ticket.
pub fn App.start_shift(edit self, take next: Journal, now: Moment) {
  self = App { ..App.new(next, @local, now), typed: @typed }
}

pub fn App.refresh(edit self, now: Moment) {
  claim identical(@journal, old @journal) and @saving == old @saving

  // The board's figures are those of the shift as it is now, in working time.
  spec worked = (old @journal).hours.worked_by(now)
  spec end = (old @journal).hours.length()
  claim every step, shown in @outlook.stations {
    identical(shown, station.report(@journal.shift, step, worked))
  }

  claim @outlook.likely == forecast.likely_output(@journal.shift, worked, end)
  claim @outlook.tightest == forecast.tightest_step(@journal.shift, worked, end)
  claim @outlook.suggestion == advice.suggest(@journal.shift, worked, end)

  @outlook = look_ahead(@journal, now)
  if edit @move_menu is some(menu) {
    for edit option in menu.options { option = project(@journal, @outlook, option.move) }
  }
}

pub fn App.enter(edit self, event: Event, now: Moment) {
  claim @will_save_changes(old self)

  @journal.add(event, now)
  @saving = :due
  @refresh(now)
}

// The line is cleared even if it's refused, or the next scan would be typed onto the end of it.
pub fn App.submit(edit self, purpose: Purpose, now: Moment) {
  claim @will_save_changes(old self)

  typed = replace(edit @typed, "")
  @enter(typing.read(typed, purpose, @journal, @local), now) catch Refused(refused) {
    @warning = if typed.is_empty() { refused.reason } else { "{typed}: {refused.reason}" }
  }
}

// Only a digit or a dash begins an entry, so that a stray letter doesn't spoil the next scan. A
// scanner may end a ticket with both CR and LF, so Enter does nothing on an empty line either.
pub fn App.type_char(edit self, char: Char, now: Moment) {
  claim @will_save_changes(old self)

  // Once an entry has been begun, every character adds to it, until one sends it.
  claim if not (old @typed).is_empty() and char is not '\r' | '\n' {
    @typed.size > (old @typed).size and @typed.starts_with(old @typed)
  }

  match char {
    '0'..='9' | '-' => @typed.push_char(char)
    _ if @typed.is_empty() => {}
    '\r' | '\n' => @submit(:scan, now)
    else => @typed.push_char(if unicode.is_printable(char) { char } else { ' ' })
  }
}

// Offers the moves for a station, best first. If one of them is the suggestion, that's chosen.
pub fn App.open_moves(edit self, step: Step) {
  claim identical(@journal, old @journal) and @saving == old @saving

  options = advice.moves_for(@journal.shift, step)
    .map(move => project(@journal, @outlook, move))
    .sorted_by(option => -option.gain())
  if options.is_empty() {
    @warning = "Nobody is trained for {@journal.shift.line.name_of(step)}."
    return
  }

  chosen = options.find_where(option => @outlook.suggestion == some(option)) else 0
  @selected = step
  @move_menu = MoveMenu { step, options, chosen }
}

pub fn App.accept_move(edit self, now: Moment) {
  claim @will_save_changes(old self)

  menu = @move_menu.take() else return
  move = menu.options[menu.chosen].move
  badge = @journal.shift.line.operators[move.operator].badge
  @enter(
    :move(Transfer { badge, operation: move.to.map(step => step + 1) }),
    now,
  ) catch Refused(refused) {
    @warning = refused.reason
  }
}

pub fn App.open_undo(edit self) {
  positions = @journal.standing().reversed()
  if not positions.is_empty() { @undo_menu = UndoMenu { positions } }
}

pub fn App.accept_undo(edit self, now: Moment) {
  claim @will_save_changes(old self)

  menu = @undo_menu.take() else return
  @journal.undo(menu.positions[menu.chosen], now) catch Refused(refused) {
    @warning = refused.reason
    return
  }

  @saving = :due
  @refresh(now)
}

fn project(current: Journal, outlook: Outlook, move: Move) -> Projection {
  (worked, end) = (current.hours.worked_by(outlook.now), current.hours.length())
  Projection {
    move,
    before: outlook.likely,
    after: advice.output_after(current.shift, move, worked, end),
  }
}

fn look_ahead(current: Journal, now: Moment) -> Outlook {
  shift = current.shift
  (worked, end) = (current.hours.worked_by(now), current.hours.length())
  Outlook {
    now,
    stations: List.filled_by(
      shift.line.operations.size,
      step => station.report(shift, step, worked),
    ),
    likely: forecast.likely_output(shift, worked, end),
    tightest: forecast.tightest_step(shift, worked, end),
    suggestion: advice.suggest(shift, worked, end),
  }
}
