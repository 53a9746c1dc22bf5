// A tied bundle of shirts. Its parts go through the line separately, under the same number.
import json { Json }
import ./line { BundleSize, Line, Step, max_bundle_size }

// Working time, which starts with the shift and stands still during a break.
pub type Seconds = Int where it >= 0

pub type BundleNumber = Int where it >= 1

// A shirt in repair has the operation that has to put it right. One that's `counted_earlier` was
// finished in an earlier shift, and is only here because another shirt in its bundle wasn't.
pub type Shirt = sound | in_repair(Step) | counted_earlier

// `available_since` is when it came from the cutting room, or was last released from a hold.
// `done_at` has the time of each scan. `returned_to` has the steps whose piles a release has put it
// back in, during this shift. `sent_back_at` has when it was last sent back whole to each step,
// also during this shift, and since it was last sent further back.
pub data Bundle {
  shirts: List<Shirt>,
  available_since: Seconds,
  done_at: Map<Step, Seconds> = Map(),
  is_held: Bool = false,
  returned_to: List<Step> = [],
  sent_back_at: Map<Step, Seconds> = Map(),
} where 1 <= shirts.size <= max_bundle_size

pub Bundle is Json { available_since as "cut_at" }

// A bundle that has yet to come from the cutting room. `due` is by the clock, and `due_at` is the
// same in working time, which can't tell one time in a break from another.
pub data Expected { size: BundleSize, due: Moment, due_at: Seconds }

pub fn Expected.is_late(self, now: Moment) -> Bool { now >= @due }

pub fn Bundle.new(size: BundleSize, available_since: Seconds) -> Bundle {
  Bundle { shirts: List.filled(size, Shirt.sound), available_since }
}

pub fn Bundle.size(self) -> BundleSize { @shirts.size }

// Returns when the last of the parts that `step` needs arrived, or none while any is missing. One
// that was sent back there arrived again then.
pub fn Bundle.ready_at(self, line: Line, step: Step) -> Seconds? {
  require step < line.operations.size

  claim (result is not none) == every input in line.operations[step].inputs { @done_at.has(input) }
  claim if result is some(ready) {
    ready >= @available_since and every input in line.operations[step].inputs {
      @done_at.get(input) is some(arrived) and ready >= arrived
    }
  }

  claim if result is some(ready) and @sent_back_at.get(step) is some(sent) { ready >= sent }

  // It's no later than it has to be, either.
  claim if result is some(ready) {
    ready == @available_since
      or @sent_back_at.get(step) == some(ready)
      or any input in line.operations[step].inputs { @done_at.get(input) == some(ready) }
  }

  var ready = @available_since
  if @sent_back_at.get(step) is some(sent) { ready = max(ready, sent) }
  for input in line.operations[step].inputs { ready = max(ready, try @done_at.get(input)) }
  ready
}

// True if this bundle is in the pile at `step`. That includes one that an operator is sewing.
pub fn Bundle.is_work_for(self, line: Line, step: Step) -> Bool {
  require step < line.operations.size

  claim result
    == (not @is_held
      and not @done_at.has(step)
      and every input in line.operations[step].inputs { @done_at.has(input) })

  not @is_held and not @done_at.has(step) and @ready_at(line, step) is not none
}

// The inputs of `step` that haven't finished this bundle.
pub fn Bundle.missing_inputs(self, line: Line, step: Step) -> List<Step> {
  line.operations[step].inputs.filter(input => not @done_at.has(input))
}

pub fn Bundle.is_done(self, line: Line) -> Bool { @done_at.has(line.last_step()) }

pub fn Bundle.sound_shirts(self) -> Size { @shirts.count(shirt => shirt is :sound) }

// Output is worked out from the state of each shirt and never tallied, so that no series of repairs
// can count one twice.
pub fn Bundle.finished_shirts(self, line: Line) -> Size {
  claim result
    == if @done_at.has(line.operations.size - 1) {
      @shirts.count(shirt => shirt is :sound)
    } else {
      0
    }

  if @is_done(line) { @sound_shirts() } else { 0 }
}

// The shirts that count toward this shift, whether or not they're finished yet.
pub fn Bundle.open_shirts(self) -> Size { @shirts.count(shirt => shirt is not :counted_earlier) }

// Returns the bundle as the next shift finds it, or none if all of its shirts are finished.
pub fn Bundle.handed_over(self, line: Line) -> Bundle? {
  // The next shift gets just the shirts that this one didn't finish, and starts with none finished.
  claim (result?.open_shirts() else 0) == @open_shirts() - @finished_shirts(line)
  claim if result is some(next) { next.finished_shirts(line) == 0 }

  // It only leaves the line once it's through the last operation, with no shirt in repair.
  claim (result is none)
    == (@done_at.has(line.operations.size - 1)
      and every shirt in @shirts { shirt is not :in_repair(_) })
  claim if result is some(next) { carries_on(next, self, line) }

  // Whatever could be sewn at the end of this shift can be sewn from the start of the next.
  claim if result is some(next) {
    every step in 0..line.operations.size {
      if @is_work_for(line, step) {
        next.is_work_for(line, step) and next.ready_at(line, step) == 0
      }
    }
  }

  is_done = @is_done(line)
  if is_done and not @shirts.any(shirt => shirt is :in_repair(_)) { return none }
  var next = Bundle { ..self, available_since: 0, returned_to: [], sent_back_at: Map() }
  for _, edit at in next.done_at { at = 0 }
  if is_done {
    next.shirts = @shirts.map(shirt => if shirt is :sound { Shirt.counted_earlier } else { shirt })
  }

  next
}

// True if this is in the state that `handed_over` leaves a bundle in.
pub fn Bundle.could_be_carried(self, line: Line) -> Bool {
  @handed_over(line) == some(self)
    and @done_at.all((step, _) => step <= line.last_step())
    and @shirts.all(shirt => match shirt {
      :sound => true
      :in_repair(step) => step <= line.last_step()
      :counted_earlier => @is_done(line)
    })
}

// `next` has the same scans, all from before its shift began, and the same shirts under the same
// numbers. Those that were finished are marked, so that they can't count again. A hold goes on,
// and a release, or the time that it was sent back, is forgotten.
pub spec fn carries_on(next: Bundle, before: Bundle, line: Line) -> Bool {
  next.available_since == 0
    and next.is_held == before.is_held
    and next.returned_to.is_empty()
    and next.sent_back_at.is_empty()
    and every step: Step {
      next.done_at.get(step) == if before.done_at.has(step) { some(0) } else { none }
    }
    and next.shirts.size == before.shirts.size
    and every index, shirt in before.shirts {
      if shirt is :sound and before.done_at.has(line.operations.size - 1) {
        next.shirts[index] is :counted_earlier
      } else {
        next.shirts[index] == shirt
      }
    }
}
