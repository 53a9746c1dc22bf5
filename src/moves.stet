// The board's advice, and the dialog in which a move is weighed and accepted.
import extra/term_ui as ui
import extra/tui { Run, Style }
import ./advice { Move, Projection }
import ./app { App }
import ./board { bad, bold, dim, show_runs, tight }
import ./details
import ./keys
import ./shift { Shift }

const option_columns = [
  ui.TableColumn { title: "Move" },
  ui.TableColumn { title: "Pace here", width: :fit },
  ui.TableColumn { title: "Shirts", width: :fit, align: :right },
]

const most_options_shown = 6

pub fn advice_lines(state: App) {
  shift = state.journal.shift
  if state.journal.hours.phase(state.outlook.now) is :over {
    return two_lines(
      [Run { text: " The shift is over.", style: bold }],
      plain("Press n to start the next one."),
    )
  }

  step = state.outlook.tightest else return two_lines(
    [Run { text: " No bundles to sew.", style: bold }],
    plain("Type their numbers, such as 101-160, and then b."),
  )

  two_lines(
    [
      Run { text: " ◆ Tightest step: {shift.line.name_of(step)}", style: tight },
      Run { text: ", {shift.station_pace(step).to_fixed(0)} shirts an hour while supplied" },
    ],
    remedy(state),
  )
}

fn two_lines(take first: List<Run>, take second: List<Run>) {
  ui.column(height: :fixed(2), () => {
    show_runs(first)
    ui.row(padding: (3, 0), () => show_runs(second))
  })
}

fn plain(text: Str) -> List<Run> { [Run { text }] }

fn remedy(state: App) -> List<Run> {
  shift = state.journal.shift
  if state.outlook.suggestion is some(best) {
    return [
      Run { text: "Move {who(shift, best.move)}: " },
      Run { text: "{signed(best.gain())} shirts", style: gain_style(best) },
      Run { text: ". Press m to review." },
    ]
  }

  var most = shift.expected_shirts()
  for _, bundle in shift.bundles {
    if not bundle.is_held { most += bundle.sound_shirts() }
  }

  if state.outlook.likely < most {
    plain("No trained operator can be spared for a gain.")
  } else if shift.held_shirts() > 0 {
    plain("Only what's on hold should be left. Release it with g.")
  } else {
    plain("Every bundle should be finished this shift. Add more with b.")
  }
}

// Only y accepts, since a scanner sends Enter.
pub fn dialog(edit state: App, now: Moment) {
  claim state.will_save_changes(old state)

  menu = state.move_menu else return
  shift = state.journal.shift
  ui.dialog("move", "Crew for {shift.line.name_of(menu.step)}", width: :fixed(62), () => {
    rows = 1 + min(menu.options.size, most_options_shown)
    chosen = ui.table_list(
      "options",
      option_columns,
      menu.options.size,
      menu.chosen,
      height: :fixed(rows),
      (row, column) => {
        option = menu.options[row]
        match column {
          0 => ui.label(who(shift, option.move))
          1 => ui.label(details.pace(shift, option.move.operator, menu.step))
          else => ui.label(signed(option.gain()), style: gain_style(option), align: :right)
        }
      },
    )
    if edit state.move_menu is some(open) { open.chosen = chosen }

    ui.separator()
    consequences(state, menu.options[chosen])
    if ui.is_pressed(:char('y'), help: "accept") { state.accept_move(now) }
    if ui.is_pressed(:escape, help: "cancel") { state.move_menu = none }
    keys.take_strays(edit state, now)
    ui.key_help()
  })
}

fn consequences(state: App, option: Projection) {
  shift = state.journal.shift
  show_runs([
    Run {
      text: "Likely by {board.clock(state, state.journal.hours.end())}: {option.before} now, ",
    },
    Run { text: "{option.after} with this move", style: gain_style(option) },
  ])

  if shift.workers[option.move.operator].station is some(from)
      and advice.empties_station(shift, option.move) {
    ui.label("This leaves nobody at {shift.line.name_of(from)}.", style: bad)
  } else if option.move.to is not none {
    ui.label("That allows {shift.line.layout.changeover_minutes} min to change over.", style: dim)
  } else {
    ui.label("")
  }
}

fn who(shift: Shift, move: Move) -> Text {
  name = shift.line.operators[move.operator].name
  if move.to is none { return "{name} off the line" }
  from = shift.workers[move.operator].station else return "{name} onto the line"
  "{name} from {shift.line.name_of(from)}"
}

fn signed(gain: Int) -> Text {
  if gain > 0 { "+{gain}" } else { "{gain}" }
}

fn gain_style(option: Projection) -> Style {
  if option.gain() > 0 {
    Style { color: :green, bold: true }
  } else if option.gain() < 0 {
    bad
  } else {
    bold
  }
}
