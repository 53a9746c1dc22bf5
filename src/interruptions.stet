// A station is interrupted when work is taken from its pile, since anyone there may have been
// partway through it. This says which stations an entry or an undo interrupts, and
// `Shift.interrupt` says what that does to them. `Shift.move` also interrupts the station that
// someone leaves.
import ./bundle { BundleNumber }
import ./events { Entry, Event, find_step }
import ./line { Step }
import ./shift { Shift }

// `current` is the shift just before the entry.
pub fn by_entry(current: Shift, entry: Entry) -> List<Step> {
  claim if succeeds and entry.interrupted is none {
    every step: Step { result.has(step) == takes_from(current, entry.event, step) }
  }

  if entry.interrupted is some(recorded) { return recorded }
  match entry.event {
    :hold(range) =>
      current.line.steps().filter(step => has_any(current, step, range.first, range.last))
    :send_bundle_back(fault) => current.line.steps_from(find_step(current.line, fault.operation))
      .filter(step => has_any(current, step, fault.bundle, fault.bundle))
    else => []
  }
}

// Undoing a hold or a sending back also interrupts a station that gets work back, since those there
// couldn't have begun it any sooner.
pub fn by_undo(before: Shift, after: Shift) -> List<Step> {
  before.line.steps().filter(step => before.pile(step) != after.pile(step))
}

// True if the pile at `step` has any of the bundles from `first` to `last`.
fn has_any(current: Shift, step: Step, first: BundleNumber, last: BundleNumber) -> Bool {
  for number in first..=last {
    if current.bundles.get(number) is some(bundle) and bundle.is_work_for(current.line, step) {
      return true
    }
  }

  false
}

// True if the event, once it's accepted, takes a bundle from the pile at `step`.
pub spec fn takes_from(current: Shift, event: Event, step: Step) -> Bool {
  match event {
    :hold(range) => any number in range.first..=range.last { is_in_pile(current, number, step) }
    :send_bundle_back(fault) => fault.operation >= 1
      and current.line.steps_from(fault.operation - 1).has(step)
      and is_in_pile(current, fault.bundle, step)
    else => false
  }
}

pub spec fn loses_a_bundle(before: Shift, after: Shift, step: Step) -> Bool {
  any number: BundleNumber {
    is_in_pile(before, number, step) and not is_in_pile(after, number, step)
  }
}

spec fn is_in_pile(current: Shift, number: BundleNumber, step: Step) -> Bool {
  step < current.line.operations.size
    and current.bundles.get(number) is some(bundle)
    and bundle.is_work_for(current.line, step)
}
