// The top of the screen: the shift's totals, and a row for each station.
import extra/term_ui as ui
import extra/tui { Run, Style }
import ./app { App }
import ./diagram
import ./line { Step }
import ./station { Station, Status }

pub const bold = Style { bold: true }
pub const dim = Style { dim: true }
pub const good = Style { color: :green }
pub const bad = Style { color: :red, bold: true }
pub const late = Style { color: :red, bold: true, reverse: true }
pub const tight = Style { color: :magenta, bold: true }

// A pile is drawn with a cell for each bundle, up to this many.
const pile_cells = 8

// A narrower screen leaves out some columns.
const full_width = 76

table Column | title: Str  | width: ui.Length | align: ui.Align {
  number     | "#"         | :fit             | :right
  flow       | ""          | :fit             | :left
  operation  | "Operation" | :weighted(3)     | :left
  crew       | "Who"       | :weighted(2)     | :left
  shirts     | "Pile"      | :fit             | :right
  pile       | ""          | :fixed(8)        | :left
  pace       | "Pace"      | :fit             | :right
  efficiency | "Std"       | :fit             | :right
  idle       | "Idle"      | :fit             | :right
  status     | "Status"    | :fixed(11)       | :left
}

// Red blames the station, and blue blames its supply. The words say the same without color.
table status_label(status: Status) -> (Str, Style) {
  :working     => ("working", good)
  :slow        => ("SLOW", bad)
  :stalled     => ("STALLED", bad)
  :out_of_work => ("OUT OF WORK", Style { color: :cyan, bold: true })
  :no_operator => ("NO OPERATOR", Style { color: :yellow, bold: true })
}

pub fn header(state: App) {
  shift = state.journal.shift
  ui.row(style: Style { reverse: true }, () => {
    ui.label(" {shift.line.layout.name}", style: bold, width: :fill)
    ui.label("{clock(state, state.outlook.now)} · {phase(state)} ")
  })

  show_runs([
    Run { text: " Finished " },
    Run { text: "{shift.finished_shirts()}", style: bold },
    Run { text: "    Likely by {clock(state, state.journal.hours.end())} " },
    Run { text: "{state.outlook.likely}", style: Style { color: :green, bold: true } },
    Run { text: "    In repair " },
    Run { text: "{shift.repairs().size}", style: bold },
    Run { text: "    Cut " },
    Run { text: "{shift.cut_shirts()}", style: bold },
  ])

  // These take the separator's row, since 80 by 24 has none to spare.
  waiting = total_if_any("Expected", shift.expected_shirts(), Style {})
    + total_if_any("Late", shift.late_shirts(state.outlook.now), late)
    + total_if_any("On hold", shift.held_shirts(), Style {})
  heading(waiting)
}

fn total_if_any(title: Str, shirts: Size, style: Style) -> List<Run> {
  if shirts == 0 { return [] }
  [
    Run { text: " " },
    Run { text: "{title} ", style },
    Run { text: "{shirts}", style: Style { ..style, bold: true } },
    Run { text: "   " },
  ]
}

// A separator that begins with some text.
pub fn heading(take runs: List<Run>) {
  ui.row(() => {
    show_runs(runs)
    ui.column(width: :fill, () => ui.separator())
  })
}

// Shows one row of text in several styles.
pub fn show_runs(take runs: List<Run>) { ui.styled_text(runs, wraps: false) }

pub fn clock(state: App, at: Moment) -> Text { state.local.format("%H:%M", at) }

fn phase(state: App) -> Text {
  (hours, now) = (state.journal.hours, state.outlook.now)
  minutes = (hours.length() - hours.worked_by(now)).ceil_div(60)
  match hours.phase(now) {
    :not_started => "shift starts {state.local.format("%a %H:%M", hours.start())}"
    :working => "{minutes / 60}h {(minutes % 60).zero_pad(2)}m of work left"
    :on_break => "on a break"
    :over => "shift ended {state.local.format("%a %H:%M", hours.end())}"
  }
}

// Returns the station that's selected.
pub fn stations(state: App, width: Size) -> Step {
  flow = diagram.rows(state.journal.shift.line.operations)
  shown = Column.all.filter(each => width >= full_width or each is not :crew | :pile | :idle)
  columns =
    shown.map(each => ui.TableColumn { title: each.title, width: each.width, align: each.align })

  ui.table_list("stations", columns, flow.size, state.selected, (step, position) => {
    column = shown[position]
    ui.styled_text(cell(state, step, column, flow[step]), wraps: false, align: column.align)
  })
}

fn cell(state: App, step: Step, column: Column, flow: Str) -> List<Run> {
  layout = state.journal.shift.line
  report = state.outlook.stations[step]
  match column {
    :number => [Run { text: " {step + 1}" }]
    :flow => [Run { text: flow, style: dim }]
    :operation if state.outlook.tightest == some(step) => [
      Run { text: "{layout.name_of(step)} ◆", style: tight },
    ]
    :operation => [Run { text: layout.name_of(step) }]
    :crew => [Run { text: report.crew.map(each => layout.operators[each].name).join(", ") }]
    :shirts => [Run { text: "{report.pile_shirts}" }]
    :pile => pile_bar(report)
    :pace => [
      Run { text: if report.crew.is_empty() { "-" } else { "{report.per_hour.to_fixed(0)}/h" } },
    ]
    :efficiency => [
      Run {
        text: percent(report.efficiency),
        style: if station.is_slow(report.efficiency) { bad } else { Style {} },
      },
    ]
    :idle => [Run { text: percent(report.idle_percent) }]
    :status => {
      (text, style) = status_label(report.status)
      [Run { text, style }]
    }
  }
}

// Bundles that are ready are solid, and those with parts missing are hollow.
fn pile_bar(report: Station) -> List<Run> {
  total = report.pile.size + report.unmatched.size
  room = if total > pile_cells { pile_cells - 1 } else { total }
  ready = min(report.pile.size, room)
  [
    Run { text: "■".repeat(ready), style: Style { color: :yellow } },
    Run { text: "□".repeat(room - ready), style: dim },
    Run { text: if total > room { "+" } else { "" }, style: dim },
  ]
}

fn percent(value: Int?) -> Text {
  if value is some(number) { "{number}%" } else { "-" }
}
