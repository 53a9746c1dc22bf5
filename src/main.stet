// sewing-line [FOLDER]
//
// Shows the balance board for the line in FOLDER, or the demo, until the user quits.
import cli
import io
import screen_io { ScreenIo }
import system
import terminal
import zone
import extra/term_ui as ui
import ./demo { Demo }
import ./folder { Unusable }
import ./keeper { BoardLock, LockHolder }
import ./open_shift { OpenShift }

// Shows the balance board for a sewing line. FOLDER has its line.json, and its shifts are saved
// there. With no FOLDER, it shows a demo.
data Options { folder: cli.File? }

Options is cli.Cli { folder as "FOLDER" }

// How long the program has to finish after a signal such as SIGTERM.
const time_to_stop = 5s

// Takes over the terminal, runs the view until it ends, and then puts the terminal back.
fn run_on_screen<S: Copy + Owned>(
  edit state: S,
  show: concurrent fn(edit S, edit ui.ViewProvider),
) -> ui.Ending {
  (ending, received) = terminal.full_screen(time_to_stop, screen => with ScreenIo = screen.io() {
    ui.run(edit state, ui.Options { uses_alt: false }, show)
  }) catch e {
    fail Unusable { reason: "can't use the terminal: {e}" }
  }

  // If a signal stopped the program, it exits by that signal once main has returned.
  if received is some(signal) { Signals.exit_with_signal(signal) }
  ending
}

fn run_demo() -> ui.Ending {
  var running = Demo.new(Random.below(1_000_000))
  run_on_screen(edit running, (edit draft, edit provider) => with ui.View = edit provider {
    draft.show()
  })
}

fn run_line(path: Path) -> ui.Ending {
  local = zone.local(system.time_zone()) catch e { fail Unusable { reason: "{e}" } }
  var open = OpenShift.new(path, local)
  ending = run_on_screen(edit open, (edit draft, edit provider) => with ui.View = edit provider {
    draft.show(Clock.now())
  })

  open.close()
  ending
}

fn main() -> u8 {
  options = cli.read<Options>("sewing-line") catch e { return cli.report(e) }
  ending = (if options.folder is some(given) {
    with BoardLock = LockHolder.new() { run_line(given.path()) }
  } else {
    run_demo()
  }) catch e {
    return io.report(1, "sewing-line: {system.unquoted_line(e.reason)}")
  }

  match ending {
    :quit => 0
    :interrupted => 130  // as a shell reports Ctrl-C
  }
}
