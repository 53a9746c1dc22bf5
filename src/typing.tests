import ./line { Line }
import ./samples { clock, empty_journal, fresh_journal, small_layout }

fn read_fresh(typed: Str, purpose: Purpose) -> Event {
  read(typed, purpose, empty_journal(), Zone.new_utc())
}

test "numbers are read by their purpose" {
  expect read_fresh("4-0101-3", :scan) == :scan(Ticket { badge: 4, bundle: 101, operation: 3 })
  expect read_fresh("7", :cut) == :cut(Cut { first: 7, last: 7, size: 10 })
  expect read_fresh("1-1000", :cut) == :cut(Cut { first: 1, last: 1000, size: 10 })
  expect read_fresh("7-9-12", :cut) == :cut(Cut { first: 7, last: 9, size: 12 })
  expect read_fresh("7-2", :send_back(0))
    == :send_shirt_back(ShirtFault { bundle: 7, shirt: 2, operation: 1 })
  expect read_fresh("7", :send_back(4))
    == :send_bundle_back(BundleFault { bundle: 7, operation: 5 })
  expect read_fresh("7-2", :pass) == :pass(Passed { bundle: 7, shirt: 2 })
  expect read_fresh("7", :hold) == :hold(Range { first: 7, last: 7 })
  expect read_fresh("1-1000", :release) == :release(Range { first: 1, last: 1000 })
}

test "numbers that don't fit their purpose are refused" {
  expect read_fresh(
    each("", "1-2", "1--3", "0-1-1", "1-2-3-4", "1-99999999999999999999-1"),
    :scan,
  ) fails Refused { .. }
  expect read_fresh(each("", "0", "7-", "7-2-1"), :send_back(0)) fails Refused { .. }
  expect read_fresh("7", :pass) fails Refused { .. }
  expect read_fresh(each("9-7", "1-1001", "1-2-1001", "1-2-0"), :cut) fails Refused { .. }
  expect read_fresh(
    each("", "9-7", "1-1001", "1-2-3"),
    each(:hold, :release, :take_off),
  ) fails Refused { .. }
}

test "reading an entry never panics, whatever its numbers" (numbers: List<Int>, purpose: Purpose) {
  _ = read_fresh(numbers.map(number => "{number}").join("-"), purpose) catch _ { return }
}

test "a due time comes last, and is from the shift's start to its end" {
  (digits, due) = each(("0800", "08:00"), ("1000", "10:00"), ("1215", "12:15"), ("1630", "16:30"))
  (sized, size) = each(("", 10), ("-12", 12))
  expect read_fresh("7-9{sized}-{digits} ", :expected)
    == :expected(Delivery { bundles: Cut { first: 7, last: 9, size }, due: clock(due) })
}

test "e refuses a time that isn't HHMM within the shift, and bundles that couldn't be added" {
  digits = each("", "930", "00930", "0960", "2400", "0000", "0759", "1631")
  expect read_fresh("7-9-{digits}", :expected) fails Refused { .. }

  bundles = each("", "7-", "0-7-", "9-7-", "1-1001-", "7-9-0-", "7-9-1001-", "7-9-1-1-")
  expect read_fresh("{bundles}0900", :expected) fails Refused { .. }
}

test "midnight is a due time on a night shift" {
  today = fresh_journal(Line.from_json(small_layout.replace("16:30", "01:00")))
  expect read("7-9-0000", :expected, today, Zone.new_utc()) is :expected(delivery)
    and delivery.due == clock("00:00") + 24h
}
