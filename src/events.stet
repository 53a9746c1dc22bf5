// What can be entered on the board. Events use the numbers that are printed on tickets, so
// operations count from 1.
import json { Json }
import ./bundle { BundleNumber }
import ./line { Badge, BundleSize, Line, Step }

// A slip of a finger shouldn't be able to cut millions of bundles.
pub const max_bundles_at_once = 1000

// `other_sizes` has any bundles that aren't of `size`, since they were expected at another.
pub data Cut {
  first: BundleNumber,
  last: BundleNumber,
  size: BundleSize,
  other_sizes: Map<BundleNumber, BundleSize> = Map(),
} where first <= last and last - first < max_bundles_at_once

pub fn Cut.size_of(self, number: BundleNumber) -> BundleSize { @other_sizes.get(number) else @size }

pub data Delivery { bundles: Cut, due: Moment }

pub data Range { first: BundleNumber, last: BundleNumber }
  where first <= last and last - first < max_bundles_at_once

pub fn Range.overlaps(self, other: Range) -> Bool { @first <= other.last and other.first <= @last }

pub data Ticket { badge: Badge, bundle: BundleNumber, operation: Int }
pub data ShirtFault { bundle: BundleNumber, shirt: Int, operation: Int }
pub data BundleFault { bundle: BundleNumber, operation: Int }
pub data Passed { bundle: BundleNumber, shirt: Int }
pub data Transfer { badge: Badge, operation: Int? }

// An `interruption` changes no bundle, and only interrupts the stations that its entry lists.
// Nobody enters one. Undoing a hold or a sending back makes them, and that's the name that they're
// saved by.
pub type Event =
  | cut(Cut)
  | scan(Ticket)
  | send_shirt_back(ShirtFault)
  | pass(Passed)
  | move(Transfer)
  | expected(Delivery)
  | hold(Range)
  | release(Range)
  | take_off(Range)
  | send_bundle_back(BundleFault)
  | interruption

pub Event is Json {
  tag = :member("type")
  interruption as "undone"
  send_shirt_back as "send_back"
}

// The bundles that it pulls out of their piles, if it's a hold or a sending back.
pub fn Event.pulled_bundles(self) -> Range? {
  match self {
    :hold(range) => range
    :send_bundle_back(fault) => Range { first: fault.bundle, last: fault.bundle }
    else => none
  }
}

// `interrupted` has the stations that it interrupts, if an undo has made it impossible to work
// those out from the piles.
pub data Entry { at: Moment, event: Event, interrupted: List<Step>? = none }

// True for an entry that someone made and hasn't undone. Only those are shown.
pub fn Entry.is_standing(self) -> Bool { @event is not :interruption }

// Why an entry, or a file of them, isn't accepted.
pub data Refused { reason: Text }

// The position of the operator who has this badge.
pub fn find_operator(line: Line, badge: Badge) -> Size {
  claim succeeds == any operator in line.operators { operator.badge == badge }
  claim if succeeds {
    result < line.operators.size and line.operators[result].badge == badge
  }

  line.operators.find_where(operator => operator.badge == badge)
    else fail Refused { reason: "Nobody has badge {badge}." }
}

pub fn find_step(line: Line, operation: Int) -> Step {
  if not 1 <= operation <= line.operations.size {
    fail Refused { reason: "There's no operation {operation}." }
  }

  operation - 1
}
