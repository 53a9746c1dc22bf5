// Which operator to move, and what a move would gain.
import ./bundle { Seconds }
import ./forecast
import ./line { Step }
import ./shift { Shift }

// `to` is none for a move off the line.
pub data Move { operator: Size, to: Step? }

// A move, and the likely output with and without it.
pub data Projection { move: Move, before: Size, after: Size }

pub fn Projection.gain(self) -> Int { @after - @before }

// The moves that would change who is at `step`: each trained operator who could join it, and then
// each who could leave it.
pub fn moves_for(shift: Shift, step: Step) -> List<Move> {
  joining = candidates(shift, step).map(operator => Move { operator, to: step })
  joining + shift.crew(step).map(operator => Move { operator, to: none })
}

fn candidates(shift: Shift, step: Step) -> List<Size> {
  claim every operator in result {
    operator < shift.workers.size and shift.line.operators[operator].ratings.has(step)
  }

  claim every operator in 0..shift.workers.size {
    result.has(operator) == could_join(shift, operator, step)
  }

  var trained = List<Size>()
  for operator, worker in shift.workers {
    if worker.station != some(step) and shift.line.operators[operator].ratings.has(step) {
      trained.push(operator)
    }
  }

  trained
}

// Tries the move on a copy of the shift, so it's the same move that accepting would make.
pub fn output_after(shift: Shift, move: Move, now: Seconds, end: Seconds) -> Size {
  var moved = copy shift
  moved.move(move.operator, move.to, now) catch _ { panic("the move isn't possible") }
  forecast.likely_output(moved, now, end)
}

// True if the move would leave nobody at a station that a bundle has yet to pass, even one that's
// expected or held.
pub fn empties_station(shift: Shift, move: Move) -> Bool {
  require move.operator < shift.workers.size

  claim result == is_needed(shift, move.operator)

  from = shift.workers[move.operator].station else return false
  shift.crew(from).size == 1
    and (not shift.expected.is_empty()
      or shift.bundles.any((_, bundle) => not bundle.done_at.has(from)))
}

// Returns the move to the tightest step that gains the most, if any gains at all.
//
// It never empties a station. Late in a shift that can look like a gain, but only because it runs
// down the piles that the next shift starts from.
pub fn suggest(shift: Shift, now: Seconds, end: Seconds) -> Projection? {
  claim if result is some(best) { is_worth_suggesting(best, shift, now, end) }
  claim if result is some(best) { not is_needed(shift, best.move.operator) }

  // Nobody who can be spared would gain more, so with no suggestion, nobody would gain at all.
  claim if forecast.tightest_step(shift, now, end) is some(step) {
    every operator in 0..shift.workers.size {
      if could_join(shift, operator, step) and not is_needed(shift, operator) {
        output_after(shift, Move { operator, to: step }, now, end)
          <= (result?.after else forecast.likely_output(shift, now, end))
      }
    }
  }

  step = try forecast.tightest_step(shift, now, end)
  before = forecast.likely_output(shift, now, end)
  var best: Projection? = none
  trained = candidates(shift, step)
  for at, operator in trained {
    invariant every tried in trained[..at] {
      is_needed(shift, tried)
        or output_after(shift, Move { operator: tried, to: step }, now, end)
          <= (best?.after else before)
    }

    move = Move { operator, to: step }
    if empties_station(shift, move) { continue }
    after = output_after(shift, move, now, end)
    if after > (best?.after else before) { best = Projection { move, before, after } }
  }

  best
}

spec fn is_worth_suggesting(best: Projection, shift: Shift, now: Seconds, end: Seconds) -> Bool {
  best.move.to is some(step)
    and best.move.to == forecast.tightest_step(shift, now, end)
    and best.move.operator < shift.workers.size
    and shift.line.operators[best.move.operator].ratings.has(step)
    and best.before == forecast.likely_output(shift, now, end)
    and best.after == output_after(shift, best.move, now, end)
    and best.after > best.before
}

spec fn could_join(shift: Shift, operator: Size, step: Step) -> Bool {
  operator < shift.workers.size
    and shift.workers[operator].station != some(step)
    and shift.line.operators[operator].ratings.has(step)
}

// They're the only one at a station that a bundle has yet to pass.
spec fn is_needed(shift: Shift, operator: Size) -> Bool {
  operator < shift.workers.size
    and shift.workers[operator].station is some(step)
    and (not shift.expected.is_empty()
      or any _, bundle in shift.bundles { not bundle.done_at.has(step) })
    and every other, worker in shift.workers { other == operator or worker.station != some(step) }
}
