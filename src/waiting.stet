// The list of bundles that the line is waiting for: expected ones by due time, and then held ones.
import extra/term_ui as ui
import extra/tui { Run }
import ./app { App }
import ./board { dim, late, show_runs }
import ./bundle { BundleNumber }
import ./keys
import ./shift { Shift }

const most_rows_shown = 10

// A run of bundles that are due together, or that are on hold if `due` is none.
data Row { due: Moment?, is_late: Bool, first: BundleNumber, last: BundleNumber, shirts: Size }

pub fn dialog(edit state: App, now: Moment) {
  claim state.will_save_changes(old state)

  if not state.is_waiting_list_open { return }
  listed = rows(state.journal.shift, state.outlook.now)
  ui.dialog("waiting", "Bundles to come", width: :fixed(62), () => {
    if listed.is_empty() {
      ui.label("No bundles are expected or on hold.")
    } else {
      height = min(listed.size, most_rows_shown)
      ui.scroll_list(
        "bundles",
        listed.size,
        height: :fixed(height),
        at => show_row(state, listed[at]),
      )
    }

    if ui.is_pressed(:escape, help: "close") { state.is_waiting_list_open = false }
    keys.take_strays(edit state, now)
    ui.key_help()
  })
}

fn rows(shift: Shift, now: Moment) -> List<Row> {
  var runs = List<Row>()
  for entry in shift.expected.entry_list().sorted_by(each => (each.value.due, each.key)) {
    add_bundle(edit runs, entry.key, entry.value.size, entry.value.due, entry.value.is_late(now))
  }

  held = shift.bundles.filter((_, bundle) => bundle.is_held)
  for number in held.keys().sorted() {
    add_bundle(edit runs, number, held[number].size(), none, false)
  }

  runs
}

fn add_bundle(
  edit runs: List<Row>,
  number: BundleNumber,
  shirts: Size,
  due: Moment?,
  is_late: Bool,
) {
  if edit runs.last() is some(run) and run.due == due and run.last == number - 1 {
    run.last = number
    run.shirts += shirts
  } else {
    runs.push(Row { due, is_late, first: number, last: number, shirts })
  }
}

fn show_row(state: App, row: Row) {
  reason = if row.due is some(due) { "Due at {board.clock(state, due)}" } else { "On hold" }
  bundles = if row.first == row.last {
    "bundle {row.first}"
  } else {
    "bundles {row.first} to {row.last}"
  }

  show_runs([
    Run { text: reason.pad_end(13) },
    if row.is_late { Run { text: "LATE", style: late } } else { Run { text: "    " } },
    Run { text: "  {bundles}" },
    Run { text: "  {row.shirts.with_noun("shirt", "shirts")}", style: dim },
  ])
}
