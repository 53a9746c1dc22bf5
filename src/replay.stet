// How entries make a Shift. The same rules accept a new entry, and go through the saved ones again
// after a restart or an undo.
import ./bundle { Bundle, BundleNumber, Expected, Seconds }
import ./events { Delivery, Entry, Range, Refused, find_operator, find_step }
import ./hours { Hours }
import ./interruptions { loses_a_bundle, takes_from }
import ./line { BundleSize, Line, Step }
import ./shift { Refusal, Shift }
import ./wording

// What a shift begins with: the bundles on the line, and the sizes of those that are expected.
pub data Carried { bundles: Map<BundleNumber, Bundle>, expected: Map<BundleNumber, BundleSize> }

// The shift before its first entry.
pub fn opening(take line: Line, hours: Hours, carried: Carried) -> Shift {
  claim if succeeds {
    identical(result.line, old line)
      and identical(result.bundles.entry_list(), carried.bundles.entry_list())
  }

  claim if succeeds {
    every number: BundleNumber {
      if carried.expected.get(number) is some(size) {
        result.expected.get(number) == some(due_at_start(size, hours))
      } else {
        not result.expected.has(number)
      }
    }
  }

  claim if carried.bundles.is_empty() and carried.expected.is_empty() {
    succeeds and identical(result, Shift.new(old line))
  }

  var current = Shift.new(line)
  for number, bundle in carried.bundles {
    invariant identical(
      current.bundles.entry_list() + _rest.entry_list(),
      carried.bundles.entry_list(),
    )

    current.carry_in(number, bundle) catch refusal {
      fail Refused { reason: wording.explain(refusal, current.line) }
    }
  }

  for number, size in carried.expected {
    current.expect_bundle(number, due_at_start(size, hours)) catch refusal {
      fail Refused { reason: wording.explain(refusal, current.line) }
    }
  }

  current
}

pub fn due_at_start(size: BundleSize, hours: Hours) -> Expected {
  Expected { size, due: hours.start(), due_at: 0 }
}

// The shift after one more entry.
pub fn with_entry(take current: Shift, hours: Hours, entry: Entry) -> Shift {
  claim if succeeds { identical(result.line, (old current).line) }

  apply(edit current, hours, entry) catch Refusal(refusal) {
    fail Refused { reason: wording.explain(refusal, current.line) }
  }

  current
}

fn apply(edit current: Shift, hours: Hours, entry: Entry) {
  claim identical(current.line, old current.line)
  claim if entry.event is not :scan(_) or hours.is_outside(entry.at) {
    every operator, worker in current.workers {
      worker.timings == (old current).workers[operator].timings
    }
  }

  // A hold or a sending back interrupts just those whose pile loses a bundle by it.
  claim if succeeds
      and entry.event is :hold(_) | :send_bundle_back(_)
      and entry.interrupted is none {
    every operator, before in (old current).workers {
      current.workers[operator].station == before.station
        and current.workers[operator].free_since == before.free_since
        and current.workers[operator].is_changing_over == before.is_changing_over
        and current.workers[operator].unsure_until
          == if before.station is some(step) and loses_a_bundle(old current, current, step) {
            max(before.unsure_until, hours.worked_by(entry.at))
          } else {
            before.unsure_until
          }
    }
  }

  at = hours.worked_by(entry.at)
  current.interrupt(interruptions.by_entry(current, entry), at)
  apply_event(edit current, hours, entry, at)
}

// `at` is the entry's time, in working time.
fn apply_event(edit current: Shift, hours: Hours, entry: Entry, at: Seconds) {
  claim if succeeds and entry.event is :hold(_) | :send_bundle_back(_) {
    current.workers == old current.workers and every step: Step {
      loses_a_bundle(old current, current, step) == takes_from(old current, entry.event, step)
    }
  }

  // `apply` and `Journal.add` claim these two as well, and their proofs are slow without them.
  claim if entry.event is not :scan(_) or hours.is_outside(entry.at) {
    every operator, worker in current.workers {
      worker.timings == (old current).workers[operator].timings
    }
  }

  claim every number, bundle in current.bundles {
    every step, _ in bundle.done_at {
      ((old current).bundles.get(number) is some(before) and before.done_at.has(step))
        or (entry.event is :scan(ticket)
          and ticket.bundle == number
          and ticket.operation == step + 1)
    }
  }

  match entry.event {
    :cut(cut) => for number in cut.first..=cut.last { current.cut(number, cut.size_of(number), at) }
    :scan(ticket) => {
      operator = find_operator(current.line, ticket.badge)
      step = find_step(current.line, ticket.operation)
      current.scan(operator, ticket.bundle, step, at, hours.is_outside(entry.at))
    }
    :send_shirt_back(fault) =>
      current.send_shirt_back(fault.bundle, fault.shirt, find_step(current.line, fault.operation))
    :send_bundle_back(fault) =>
      current.send_bundle_back(fault.bundle, find_step(current.line, fault.operation), at)
    :pass(passed) => current.pass_repair(passed.bundle, passed.shirt)
    :move(transfer) => {
      to = if transfer.operation is some(number) {
        some(find_step(current.line, number))
      } else {
        none
      }

      current.move(find_operator(current.line, transfer.badge), to, at)
    }
    :expected(Delivery { bundles, due }) => {
      if not hours.start() <= due <= hours.end() {
        fail Refused { reason: "Bundles have to be due within the shift." }
      }

      due_at = hours.worked_by(due)
      for number in bundles.first..=bundles.last {
        current.expect_bundle(number, Expected { size: bundles.size_of(number), due, due_at })
      }
    }
    :hold(range) => hold_all(edit current, range)
    :release(range) => for number in range.first..=range.last { current.release(number, at) }
    :take_off(range) => for number in range.first..=range.last { current.take_off(number) }
    :interruption => {}
  }
}

fn hold_all(edit current: Shift, range: Range) {
  for number in range.first..=range.last {
    invariant every other: BundleNumber {
      if range.first <= other < number {
        current.bundles.get(other) is some(held) and held.is_held
      } else {
        identical(current.bundles.get(other), (old current).bundles.get(other))
      }
    }

    current.hold(number)
  }
}

// What a line's shift is after these entries, or none if one of them is refused.
pub spec fn replayed(line: Line, hours: Hours, carried: Carried, entries: [Entry]) -> Shift? {
  last = entries.last() else return try_opening(line, hours, carried)
  try_entry(try replayed(line, hours, carried, entries[..entries.size - 1]), hours, last)
}

fn try_opening(line: Line, hours: Hours, carried: Carried) -> Shift? {
  opening(line, hours, carried) catch _ { return none }
}

fn try_entry(current: Shift, hours: Hours, entry: Entry) -> Shift? {
  with_entry(current, hours, entry) catch _ { return none }
}

pub proof fn refusal_is_final(
  line: Line,
  hours: Hours,
  carried: Carried,
  entries: [Entry],
  count: Int,
) {
  require 0 <= count <= entries.size

  claim if replayed(line, hours, carried, entries[..count]) is none {
    replayed(line, hours, carried, entries) is none
  }

  if count < entries.size {
    refusal_is_final(line, hours, carried, entries[..entries.size - 1], count)
  }
}
