// The board on a real line, as Demo is the board on a pretend one. This says when the shift is
// saved, and leaves all work on the folder to the Keeper.
import io
import zone { Zone }
import extra/term_ui as ui
import ./app { App }
import ./folder { Unusable }
import ./keeper { Keeper }
import ./keys
import ./shift_file
import ./view

const retry_interval = 2s

// `number` is the one in the name of the shift's file.
pub type OpenShift { number: Int, board: App, keeper: Keeper }

pub fn OpenShift.new(take path: Path, take local: Zone) -> OpenShift {
  var keeper = Keeper.new(path)
  (number, current) = keeper.open_shift(local, Clock.now())
  OpenShift { number, board: App.new(current, local, Clock.now()), keeper }
}

pub fn OpenShift.show(edit self, now: Moment) {
  // No frame is painted with a change that the board hasn't tried to save.
  claim @board.saving is not :due
  claim if @board.saving is :saved {
    Keeper.save_shift returned _
      or (old @board.saving is :saved
        and @number == old @number
        and identical(@board.journal, old @board.journal))
  }

  view.show(edit @board, now)
  if view.asks_for_next_shift(@board, now) {
    if @is_missing_from_folder() { @save() }
    @start_next(now) catch e { @board.warning = e.reason }
  }

  keys.take_strays(edit @board, now)

  // This comes before the frame is painted, so an entry is never shown before it's been saved.
  is_time_to_retry = ui.every("retry", retry_interval)
  if @board.saving is :due or (@board.saving is :failed(_) and is_time_to_retry) { @save() }
}

// Tries a last time to save what's unsaved, and prints the shift if it can't.
pub fn OpenShift.close(edit self) {
  if @board.saving is not :saved or @is_missing_from_folder() { @save() }
  if @board.saving is :failed(reason) {
    Console.print(shift_file.encode(@board.journal, @number))
    fail Unusable { reason: "can't save the shift, so it's printed above: {reason}" }
  }
}

// The line won't wait for a full disk, so scanning goes on after a failure.
fn OpenShift.save(edit self) {
  // It's only called saved once this very journal is in this shift's file.
  claim @board.saving is not :due
    and @number == old @number
    and identical(@board.journal, old @board.journal)
  claim (@board.saving is :saved) == Keeper.save_shift returned _
  claim before Keeper.save_shift(_, number, saved) {
    number == old @number and identical(saved, old @board.journal)
  }

  @board.saving = :saved
  @keeper.save_shift(@number, @board.journal) catch e {
    @board.saving = :failed(match e {
      Unusable(unusable) => unusable.reason
      io.Error(error) => "{error}"
    })
  }
}

// A shift isn't left behind until it's in the folder, which may have been replaced by an older
// copy.
fn OpenShift.is_missing_from_folder(self) -> Bool {
  @keeper.is_missing_entries(@number, @board.journal)
}

fn OpenShift.start_next(edit self, now: Moment) {
  // A shift is never left behind unsaved, and the next one doesn't take over its file.
  claim if succeeds { old @board.saving is :saved and @number == old @number + 1 }
  claim if fails { identical(self, old self) }
  claim @board.typed == old @board.typed

  if @board.saving is not :saved {
    fail Unusable { reason: "This shift has to be saved first." }
  }

  next = @keeper.begin_shift(@number + 1, @board.journal, @board.local, now)
  @number += 1
  @board.start_shift(next, now)
  @board.saving = :due
}
