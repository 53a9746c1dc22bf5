// Turns what has been typed into an event. Numbers always come first, and the key after them says
// what they mean. With no prompt ever open, a scanner's ticket can't be taken for the answer to
// one.
import time { TimeOfDay }
import zone { Zone }
import ./bundle { BundleNumber }
import ./events {
  BundleFault, Cut, Delivery, Event, Passed, Range, Refused, ShirtFault, Ticket,
  max_bundles_at_once,
}
import ./hours { Hours }
import ./journal { Journal }
import ./line { BundleSize, Step, max_bundle_size }
import ./shift { Shift }

// What the numbers are for. A bundle or a shirt is sent back to the station that's selected.
pub type Purpose = scan | cut | send_back(Step) | pass | expected | hold | release | take_off

pub table hint(purpose: Purpose) -> Str {
  :scan         => "A ticket is BADGE-BUNDLE-OPERATION, such as 4-101-3."
  :cut          => "Type FIRST-LAST or FIRST-LAST-SHIRTS, such as 101-160, and then b."
  :send_back(_) => "Select the station, type BUNDLE or BUNDLE-SHIRT, such as 101-7, and then r."
  :pass         => "Type BUNDLE-SHIRT, such as 101-7, and then f."
  :expected     => "Type FIRST-LAST-HHMM or FIRST-LAST-SHIRTS-HHMM, such as 101-160-0930, and then e."
  :hold         => "Type FIRST or FIRST-LAST, such as 101-103, and then h."
  :release      => "Type FIRST or FIRST-LAST, such as 101-103, and then g."
  :take_off     => "Type FIRST or FIRST-LAST, such as 101-103, and then t."
}

pub fn read(typed: Str, purpose: Purpose, today: Journal, local: Zone) -> Event {
  // Nothing is read that has more than digits and dashes in it, apart from blanks at its end.
  claim if succeeds {
    every byte in typed.trim_end().bytes { byte is '0'..='9' | '-' }
  }

  entry = typed.trim_end()
  if not entry.bytes.all(byte => byte is '0'..='9' | '-') {
    fail Refused { reason: "An entry can only have digits and dashes." }
  }

  // A due time is set apart, since its zeros matter.
  (listed, time_digits) = if purpose is :expected { entry.cut_last('-') } else { (entry, none) }
  var numbers = List<Int>()
  for part in listed.split('-') {
    if part.to_int() is some(number) and number >= 1 {
      numbers.push(number)
    } else {
      fail Refused { reason: hint(purpose) }
    }
  }

  match (purpose, numbers[..]) {
    (:scan, [badge, bundle, operation]) => :scan(Ticket { badge, bundle, operation })
    (:cut, [_] | [_, _] | [_, _, _]) => :cut(cut(numbers, today.shift))
    (:send_back(step), [bundle]) => :send_bundle_back(BundleFault { bundle, operation: step + 1 })
    (:send_back(step), [bundle, shirt]) =>
      :send_shirt_back(ShirtFault { bundle, shirt, operation: step + 1 })
    (:pass, [bundle, shirt]) => :pass(Passed { bundle, shirt })
    (:expected, [_, _] | [_, _, _]) if time_digits is some(digits) and digits.size == 4 =>
      :expected(Delivery {
        bundles: cut(numbers, today.shift),
        due: due(digits, today.hours, local),
      })
    (:hold, [_] | [_, _]) => :hold(range(numbers))
    (:release, [_] | [_, _]) => :release(range(numbers))
    (:take_off, [_] | [_, _]) => :take_off(range(numbers))
    else => fail Refused { reason: hint(purpose) }
  }
}

// Reads FIRST or FIRST-LAST.
fn range(numbers: [Int]) -> Range {
  (first, last) = (numbers[0], numbers.get(1) else numbers[0])
  if first > last {
    fail Refused { reason: "The first bundle's number comes before the last's." }
  }

  if last - first >= max_bundles_at_once {
    fail Refused { reason: "Enter at most {max_bundles_at_once} bundles at a time." }
  }

  Range { first, last }
}

// Reads a range, and then SHIRTS if it's there.
fn cut(numbers: [Int], current: Shift) -> Cut {
  bundles = range(numbers)
  shirts = numbers.get(2) else return at_expected_sizes(bundles, current)
  size = BundleSize.of(shirts)
    else fail Refused { reason: "A bundle has at most {max_bundle_size} shirts." }
  Cut { first: bundles.first, last: bundles.last, size }
}

// The sizes go in the entry, so that undoing an earlier one can't change a bundle that has come.
fn at_expected_sizes(bundles: Range, current: Shift) -> Cut {
  claim result.first == bundles.first and result.last == bundles.last
  claim every number in bundles.first..=bundles.last {
    result.size_of(number)
      == (current.expected.get(number)?.size else current.line.layout.bundle_size)
  }

  size = default_size(bundles.first, current)
  var other_sizes = Map<BundleNumber, BundleSize>()
  for number in bundles.first..=bundles.last {
    if default_size(number, current) != size { other_sizes[number] = default_size(number, current) }
  }

  Cut { first: bundles.first, last: bundles.last, size, other_sizes }
}

fn default_size(number: BundleNumber, current: Shift) -> BundleSize {
  current.expected.get(number)?.size else current.line.layout.bundle_size
}

// Reads HHMM.
fn due(digits: Str, hours: Hours, local: Zone) -> Moment {
  time_of_day = TimeOfDay.parse("{digits[..2]}:{digits[2..]}")
    else fail Refused { reason: "{digits} isn't a time of day." }
  hours.moment_at(local, time_of_day) else {
    (start, end) = (local.format("%H%M", hours.start()), local.format("%H%M", hours.end()))
    fail Refused { reason: "The time has to be within the shift, from {start} to {end}." }
  }
}
