// What's behind the selected station's row: who is there, which bundles are, and what it waits for.
import extra/term_ui as ui
import extra/tui { Run, Style }
import ./app { App }
import ./board { bad, bold, dim, show_runs }
import ./bundle { BundleNumber }
import ./line { Step }
import ./shift { Shift }
import ./station { Station }

pub fn show(state: App) {
  (shift, step) = (state.journal.shift, state.selected)
  report = state.outlook.stations[step]
  operation = shift.line.operations[step]

  // NOT SAVED takes its row from here, and not from the stations.
  ui.column(height: :fixed(if state.saving is :failed(_) { 4 } else { 5 }), () => {
    board.heading([
      Run { text: " {operation.name}", style: bold },
      Run { text: "  standard {operation.seconds}s a shirt ", style: dim },
    ])
    row("Crew", crew(shift, step, report))
    row("Ready", [Run { text: ready(shift, step, report) }])
    if not report.unmatched.is_empty() { row("Apart", [Run { text: unmatched(shift, report) }]) }

    repairs = shift.repairs().filter(repair => repair.step == step)
    if not repairs.is_empty() {
      row("Repair", [Run { text: repairs.map(each => "{each.bundle}-{each.shirt}").join(", ") }])
    }
  })
}

fn row(title: Str, take runs: List<Run>) {
  runs.insert(0, Run { text: " {title}".pad_end(9), style: dim })
  show_runs(runs)
}

fn crew(shift: Shift, step: Step, report: Station) -> List<Run> {
  if report.crew.is_empty() { return [Run { text: "nobody" }] }
  report.crew.flat_map(index => {
    operator = shift.line.operators[index]
    is_slow =
      station.is_slow(station.percent_of_standard(shift, step, shift.pace(index, step).per_hour()))
    runs: List<Run> = [
      Run { text: "{operator.name} #{operator.badge} " },
      Run { text: "{pace(shift, index, step)}   ", style: if is_slow { bad } else { Style {} } },
    ]
    runs
  })
}

// An operator's pace, marked if it's only their rating.
pub fn pace(shift: Shift, operator: Size, step: Step) -> Text {
  is_timed = shift.timed_pace(operator, step) is not none
  "{shift.pace(operator, step).per_hour().to_fixed(0)}/h{if is_timed { "" } else { " rated" }}"
}

fn ready(shift: Shift, step: Step, report: Station) -> Text {
  if not report.pile.is_empty() { return bundle_list(report.pile) }
  awaited = shift.line.operations[step].inputs.filter(input => {
    shift.bundles.any((_, bundle) => not bundle.is_held and not bundle.done_at.has(input))
  })

  // If some parts are here already, it's their other halves that are holding things up.
  missing = awaited.filter(input => report.unmatched.any(each => each.missing.has(input)))
  source = if not missing.is_empty() {
    shift.line.names_of(missing)
  } else if not awaited.is_empty() {
    shift.line.names_of(awaited)
  } else {
    "the cutting room"
  }

  "nothing, waiting for {source}"
}

fn unmatched(shift: Shift, report: Station) -> Text {
  var groups = Map<Text, List<BundleNumber>>()
  for each in report.unmatched {
    groups.get_or_insert(shift.line.names_of(each.missing), []).push(each.number)
  }

  groups.map((missing, numbers) => "{bundle_list(numbers)} not through {missing}").join("; ")
}

// Shortens runs of numbers, as in "bundles 1 to 4, 7".
fn bundle_list(numbers: [BundleNumber]) -> Text {
  var runs = List<(Int, Int)>()
  for number in numbers {
    if edit runs.last() is some(run) and run.1 == number - 1 {
      run.1 = number
    } else {
      runs.push((number, number))
    }
  }

  parts = runs.map(((first, last)) => if first == last { "{first}" } else { "{first} to {last}" })
  "{if numbers.size == 1 { "bundle" } else { "bundles" }} {parts.join(", ")}"
}

expect bundle_list([1, 2, 3, 4, 7]) == "bundles 1 to 4, 7"
expect bundle_list([7]) == "bundle 7"
