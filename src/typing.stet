// Turns what has been typed into an event. Numbers always come first, and the key after them says
// what they mean. With no prompt ever open, a scanner's ticket can't be taken for the answer to
// one.
import ./bundle { BundleNumber }
import ./journal { Cut, Event, Fault, Passed, Range, Refused, Ticket, max_bundles_at_once }
import ./line { BundleSize, Step, max_bundle_size }

// What the numbers are for. A shirt is sent back to the station that's selected.
pub type Purpose = scan | cut(usual_size: BundleSize) | send_back(Step) | pass | hold | release

pub table hint(purpose: Purpose) -> Str {
  :scan         => "A ticket is BADGE-BUNDLE-OPERATION, such as 4-101-3."
  :cut(_)       => "Type FIRST-LAST or FIRST-LAST-SHIRTS, such as 101-160, and then b."
  :send_back(_) => "Select the station, type BUNDLE-SHIRT, such as 101-7, and then r."
  :pass         => "Type BUNDLE-SHIRT, such as 101-7, and then f."
  :hold         => "Type FIRST or FIRST-LAST, such as 101-103, and then h."
  :release      => "Type FIRST or FIRST-LAST, such as 101-103, and then g."
}

pub fn read(typed: Str, purpose: Purpose) -> Event {
  // Nothing is read that has more than digits and dashes in it, apart from blanks at its end.
  claim if succeeds {
    every byte in typed.trim_end().bytes { byte is '0'..='9' | '-' }
  }

  entry = typed.trim_end()
  if not entry.bytes.all(byte => byte is '0'..='9' | '-') {
    fail Refused { reason: "An entry can only have digits and dashes." }
  }

  var numbers = List<Int>()
  for part in entry.split('-') {
    if part.to_int() is some(number) and number >= 1 {
      numbers.push(number)
    } else {
      fail Refused { reason: hint(purpose) }
    }
  }

  match (purpose, numbers[..]) {
    (:scan, [badge, bundle, operation]) => :scan(Ticket { badge, bundle, operation })
    (:cut(size), [only]) => cut(range(only, only), size)
    (:cut(size), [first, last]) => cut(range(first, last), size)
    (:cut(_), [first, last, size]) => cut(range(first, last), size)
    (:send_back(step), [bundle, shirt]) => :send_back(Fault { bundle, shirt, operation: step + 1 })
    (:pass, [bundle, shirt]) => :pass(Passed { bundle, shirt })
    (:hold, [_] | [_, _]) => :hold(range(numbers[0], numbers[numbers.size - 1]))
    (:release, [_] | [_, _]) => :release(range(numbers[0], numbers[numbers.size - 1]))
    else => fail Refused { reason: hint(purpose) }
  }
}

fn range(first: BundleNumber, last: BundleNumber) -> Range {
  if first > last {
    fail Refused { reason: "The first bundle's number comes before the last's." }
  }

  if last - first >= max_bundles_at_once {
    fail Refused { reason: "Enter at most {max_bundles_at_once} bundles at a time." }
  }

  Range { first, last }
}

fn cut(bundles: Range, shirts: Int) -> Event {
  size = BundleSize.of(shirts)
    else fail Refused { reason: "A bundle has at most {max_bundle_size} shirts." }
  :cut(Cut { first: bundles.first, last: bundles.last, size })
}

test "numbers are read by their purpose" {
  expect read("4-0101-3", :scan) == :scan(Ticket { badge: 4, bundle: 101, operation: 3 })
  expect read("7", :cut(10)) == :cut(Cut { first: 7, last: 7, size: 10 })
  expect read("1-1000", :cut(10)) == :cut(Cut { first: 1, last: 1000, size: 10 })
  expect read("7-9-12", :cut(10)) == :cut(Cut { first: 7, last: 9, size: 12 })
  expect read("7-2", :send_back(0)) == :send_back(Fault { bundle: 7, shirt: 2, operation: 1 })
  expect read("7-2", :pass) == :pass(Passed { bundle: 7, shirt: 2 })
  expect read("7", :hold) == :hold(Range { first: 7, last: 7 })
  expect read("1-1000", :release) == :release(Range { first: 1, last: 1000 })
}

test "anything else is refused" {
  expect read(
    each("", "1-2", "1--3", "0-1-1", "1-2-3-4", "1-99999999999999999999-1"),
    :scan,
  ) fails Refused { .. }
  expect read(each("9-7", "1-1001", "1-2-1001", "1-2-0"), :cut(10)) fails Refused { .. }
  expect read(each("", "9-7", "1-1001", "1-2-3"), each(:hold, :release)) fails Refused { .. }
}

test "no numbers cause a panic" (numbers: List<Int>, purpose: Purpose) {
  _ = read(numbers.map(number => "{number}").join("-"), purpose) catch _ { return }
}
