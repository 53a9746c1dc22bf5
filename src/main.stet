// sewing-line [FOLDER]
//
// Shows the balance board for the line in FOLDER, or the demo, until the user quits.
import cli
import io
import screen_io { ScreenIo }
import system
import terminal
import zone
import extra/term_ui as ui
import ./app { App }
import ./demo { Demo }
import ./folder { Unusable }
import ./keeper { BoardLock, Keeper, LockHolder }
import ./keys
import ./shift_file
import ./view

// Shows the balance board for a sewing line. FOLDER has its line.json, and its shifts are saved
// there. With no FOLDER, it shows a demo.
data Options { folder: cli.File? }

Options is cli.Cli { folder as "FOLDER" }

// How long the program has to finish after a signal such as SIGTERM.
const time_to_stop = 5s

const retry_interval = 2s

// Takes over the terminal, runs the view until it ends, and then puts the terminal back.
fn run_on_screen<S: Copy + Owned>(
  edit state: S,
  show: concurrent fn(edit S, edit ui.ViewProvider),
) -> ui.Ending {
  (ending, received) = terminal.full_screen(time_to_stop, screen => with ScreenIo = screen.io() {
    ui.run(edit state, ui.Options { uses_alt: false }, show)
  }) catch e {
    fail Unusable { reason: "can't use the terminal: {e}" }
  }

  // If a signal stopped the program, it exits by that signal once main has returned.
  if received is some(signal) { Signals.exit_with_signal(signal) }
  ending
}

fn run_demo() -> ui.Ending {
  var running = Demo.new(Random.below(1_000_000))
  run_on_screen(edit running, (edit draft, edit provider) => with ui.View = edit provider {
    draft.show()
  })
}

// A board, the number of the shift's file, and the folder that it's in.
data OpenShift { number: Int, board: App, files: Keeper }

fn run_line(path: Path) -> ui.Ending {
  local = zone.local(system.time_zone()) catch e { fail Unusable { reason: "{e}" } }
  var files = Keeper.new(path)
  (number, current) = files.open_shift(local, Clock.now())
  var open = OpenShift { number, board: App.new(current, local, Clock.now()), files }
  ending = run_on_screen(edit open, (edit draft, edit provider) => with ui.View = edit provider {
    draft.show(Clock.now())
  })

  if open.board.saving is not :saved or open.is_missing_from_folder() { open.save() }
  if open.board.saving is :failed(reason) {
    Console.print(shift_file.encode(open.board.journal, open.number))
    fail Unusable { reason: "can't save the shift, so it's printed above: {reason}" }
  }

  ending
}

fn OpenShift.show(edit self, now: Moment) {
  // No frame is painted with a change that the board hasn't tried to save.
  claim @board.saving is not :due
  claim if @board.saving is :saved {
    Keeper.save_shift returned _
      or (old @board.saving is :saved
        and @number == old @number
        and identical(@board.journal, old @board.journal))
  }

  view.show(edit @board, now)
  if view.asks_for_next_shift(@board, now) {
    if @is_missing_from_folder() { @save() }
    @start_next(now) catch e { @board.warning = e.reason }
  }

  keys.take_strays(edit @board, now)

  // This comes before the frame is painted, so an entry is never shown before it's been saved.
  is_time_to_retry = ui.every("retry", retry_interval)
  if @board.saving is :due or (@board.saving is :failed(_) and is_time_to_retry) { @save() }
}

// The line won't wait for a full disk, so scanning goes on after a failure.
fn OpenShift.save(edit self) {
  // It's only called saved once this very journal is in this shift's file.
  claim @board.saving is not :due
    and @number == old @number
    and identical(@board.journal, old @board.journal)
  claim (@board.saving is :saved) == Keeper.save_shift returned _
  claim before Keeper.save_shift(_, number, saved) {
    number == old @number and identical(saved, old @board.journal)
  }

  @board.saving = :saved
  @files.save_shift(@number, @board.journal) catch e {
    @board.saving = :failed(match e {
      Unusable(unusable) => unusable.reason
      io.Error(error) => "{error}"
    })
  }
}

// A shift isn't left behind until it's in the folder, which may have been replaced by an older
// copy.
fn OpenShift.is_missing_from_folder(self) -> Bool {
  @files.is_missing_entries(@number, @board.journal)
}

fn OpenShift.start_next(edit self, now: Moment) {
  // A shift is never left behind unsaved, and the next one doesn't take over its file.
  claim if succeeds { old @board.saving is :saved and @number == old @number + 1 }
  claim if fails { identical(self, old self) }
  claim @board.typed == old @board.typed

  if @board.saving is not :saved {
    fail Unusable { reason: "This shift has to be saved first." }
  }

  folder.check_name_is_free(@files.path, @number + 1)
  next = folder.next_shift(@files.path, @board.journal, @board.local, now)
  @number += 1
  @board.start_shift(next, now)
  @board.saving = :due
}

fn main() -> u8 {
  options = cli.read<Options>("sewing-line") catch e { return cli.report(e) }
  ending = (if options.folder is some(given) {
    with BoardLock = LockHolder.new() { run_line(given.path()) }
  } else {
    run_demo()
  }) catch e {
    return io.report(1, "sewing-line: {system.unquoted_line(e.reason)}")
  }

  match ending {
    :quit => 0
    :interrupted => 130  // as a shell reports Ctrl-C
  }
}
