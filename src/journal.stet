// Everything that has been entered during a shift. This is what's saved, and the Shift is rebuilt
// from it by the same rules that accepted each entry.
import json { Json }
import ./bundle { Bundle, BundleNumber, Seconds }
import ./hours { Hours }
import ./line { Badge, BundleSize, Layout, Line, Step }
import ./shift { Refusal, Shift }

// A slip of a finger shouldn't be able to cut millions of bundles.
pub const max_bundles_at_once = 1000

// Events use the numbers that are printed on tickets, so operations count from 1.
pub data Cut { first: BundleNumber, last: BundleNumber, size: BundleSize }
  where first <= last and last - first < max_bundles_at_once

pub data Range { first: BundleNumber, last: BundleNumber }
  where first <= last and last - first < max_bundles_at_once

pub data Ticket { badge: Badge, bundle: BundleNumber, operation: Int }
pub data Fault { bundle: BundleNumber, shirt: Int, operation: Int }
pub data Passed { bundle: BundleNumber, shirt: Int }
pub data Transfer { badge: Badge, operation: Int? }

pub type Event =
  | cut(Cut)
  | scan(Ticket)
  | send_back(Fault)
  | pass(Passed)
  | move(Transfer)
  | hold(Range)
  | release(Range)

pub Event is Json { tag = :member("type") }

pub data Entry { at: Moment, event: Event }

// `carried` has the bundles that the shift began with.
pub type Journal {
  pub readonly hours: Hours,
  carried: Map<BundleNumber, Bundle>,
  pub readonly entries: List<Entry>,
  pub readonly shift: Shift,
}
  // The shift is always just what the entries give, so nothing that's known lives only in memory.
  claim identical(replayed(@shift.line, @hours, @carried, @entries), some(@shift))
  claim every method {
    identical(@shift.line, old @shift.line)
      and @hours == old @hours
      and identical(@carried, old @carried)
  }

pub data Refused { reason: Text }

pub fn Journal.new(take line: Line, take hours: Hours) -> Journal {
  Journal { hours, carried: Map(), entries: [], shift: Shift.new(line) }
}

// Begins the following shift, with whatever this one left on the line.
pub fn Journal.next(self, take line: Line, take hours: Hours) -> Journal {
  claim if succeeds {
    identical(result.shift.bundles.entry_list(), @shift.leftovers().entry_list())
      and result.entries.is_empty()
      and result.hours == old hours
  }

  // It has just the shirts that this shift didn't finish, and none of them is finished yet.
  claim if succeeds {
    result.shift.cut_shirts() == @shift.cut_shirts() - @shift.finished_shirts()
      and result.shift.finished_shirts() == 0
  }

  carried = @shift.leftovers()
  if not carried.is_empty() and not line.has_same_flow(@shift.line) {
    fail Refused { reason: "The operations can't change while bundles are on the line." }
  }

  replay(line, hours, carried, [])
}

pub fn Journal.add(edit self, event: Event, at: Moment) {
  claim if succeeds { @entries == old @entries + [Entry { at, event }] }
  claim if fails { identical(self, old self) }

  // A ticket is scanned for its own bundle and operation, at the working time that it came in.
  claim if succeeds and event is :scan(ticket) {
    @shift.bundles.get(ticket.bundle) is some(bundle)
      and ticket.operation >= 1
      and bundle.done_at.get(ticket.operation - 1) == some(@hours.worked_by(at))
  }

  // Nobody is timed by an entry that's made outside the shift's periods.
  claim if every span in @hours.spans { at < span.from or span.to <= at } {
    every operator, worker in @shift.workers {
      worker.timings == (old @shift).workers[operator].timings
    }
  }

  // One event may cover several bundles, and either all of them are changed or none.
  @shift = with_entry(copy @shift, @hours, Entry { at, event })
  @entries.push(Entry { at, event })
}

// Takes out an entry that was a mistake, unless a later one depends on it.
pub fn Journal.remove(edit self, index: Size) {
  require index < @entries.size

  claim if succeeds {
    @entries == (old @entries)[..index] + (old @entries)[index + 1..]
  }

  claim if fails { identical(self, old self) }
  claim if fails {
    replayed(@shift.line, @hours, @carried, @entries[..index] + @entries[index + 1..]) is none
  }

  self = replay(
    copy @shift.line,
    copy @hours,
    copy @carried,
    @entries[..index] + @entries[index + 1..],
  ) catch Refused(_) {
    fail Refused { reason: "A later entry depends on that one, so undo it first." }
  }
}

fn with_entry(take current: Shift, hours: Hours, entry: Entry) -> Shift {
  claim if succeeds { identical(result.line, (old current).line) }

  (at, is_off_hours) = (hours.worked_by(entry.at), hours.is_outside(entry.at))
  apply(edit current, entry.event, at, is_off_hours) catch Refusal(refusal) {
    fail Refused { reason: explain(refusal, current.line) }
  }

  current
}

fn apply(edit current: Shift, event: Event, at: Seconds, is_off_hours: Bool) {
  claim identical(current.line, old current.line)

  match event {
    :cut(cut) => for number in cut.first..=cut.last { current.cut(number, cut.size, at) }
    :scan(ticket) => {
      operator = find_operator(current.line, ticket.badge)
      step = find_step(current.line, ticket.operation)
      current.scan(operator, ticket.bundle, step, at, is_off_hours)
    }
    :send_back(fault) =>
      current.send_back(fault.bundle, fault.shirt, find_step(current.line, fault.operation))
    :pass(passed) => current.pass_repair(passed.bundle, passed.shirt)
    :move(transfer) => {
      to = if transfer.operation is some(number) {
        some(find_step(current.line, number))
      } else {
        none
      }

      current.move(find_operator(current.line, transfer.badge), to, at)
    }
    :hold(range) => for number in range.first..=range.last { current.hold(number, at) }
    :release(range) => for number in range.first..=range.last { current.release(number, at) }
  }
}

fn find_operator(line: Line, badge: Badge) -> Size {
  claim succeeds == any operator in line.operators { operator.badge == badge }
  claim if succeeds {
    result < line.operators.size and line.operators[result].badge == badge
  }

  line.operators.find_where(operator => operator.badge == badge)
    else fail Refused { reason: "Nobody has badge {badge}." }
}

fn find_step(line: Line, operation: Int) -> Step {
  if not 1 <= operation <= line.operations.size {
    fail Refused { reason: "There's no operation {operation}." }
  }

  operation - 1
}

fn explain(refusal: Refusal, line: Line) -> Text {
  match refusal {
    :bundle_exists(number) => "Bundle {number} is already on the line."
    :no_bundle(number) => "There's no bundle {number}."
    :already_scanned(number, step) => "Bundle {number} was already scanned at {line.name_of(step)}."
    :not_ready(number, missing) =>
      "Bundle {number} hasn't been scanned at {line.names_of(missing)}."
    :not_trained(who, step) => "{line.operators[who].name} isn't trained for {line.name_of(step)}."
    :already_there(who) => "{line.operators[who].name} is already there."
    :no_shirt(number, shirt) => "Bundle {number} has no shirt {shirt}."
    :not_inspected(number) => "Bundle {number} hasn't reached {line.name_of(line.last_step())}."
    :already_in_repair(number, shirt) => "Shirt {shirt} of bundle {number} is already in repair."
    :not_in_repair(number, shirt) => "Shirt {shirt} of bundle {number} isn't in repair."
    :counted_earlier(number, shirt) => "Shirt {shirt} of bundle {number} left in an earlier shift."
    :out_of_order(number) => "Bundle {number} has skipped an operation."
    :not_arrived(number) => "Bundle {number} is expected, but hasn't been added with b."
    :on_hold(number) => "Bundle {number} is on hold."
    :not_on_hold(number) => "Bundle {number} isn't on hold."
    :already_done(number) => "Bundle {number} is already through {line.name_of(line.last_step())}."
  }
}

// Says what an event that was accepted did.
pub fn Journal.describe(self, event: Event) -> Text {
  match event {
    :cut(cut) if cut.first == cut.last =>
      "Bundle {cut.first} added, of {cut.size.with_noun("shirt", "shirts")}"
    :cut(cut) =>
      "Bundles {cut.first} to {cut.last} added, of {cut.size.with_noun("shirt", "shirts")} each"
    :scan(ticket) => "{@operator_name(ticket.badge)} finished bundle {ticket.bundle} at {@operation_name(ticket.operation)}"
    :send_back(fault) =>
      "Shirt {fault.shirt} of bundle {fault.bundle} sent back to {@operation_name(fault.operation)}"
    :pass(passed) => "Shirt {passed.shirt} of bundle {passed.bundle} passed after repair"
    :move(Transfer { badge, operation: some(number) }) =>
      "{@operator_name(badge)} moved to {@operation_name(number)}"
    :move(transfer) => "{@operator_name(transfer.badge)} left the line"
    :hold(range) => "{bundles(range.first, range.last)} put on hold"
    :release(range) => "{bundles(range.first, range.last)} released"
  }
}

fn bundles(first: BundleNumber, last: BundleNumber) -> Text {
  if first == last { "Bundle {first}" } else { "Bundles {first} to {last}" }
}

fn Journal.operator_name(self, badge: Badge) -> Text {
  operator =
    @shift.line.operators.first_where(each => each.badge == badge) else panic("no such badge")
  operator.name
}

fn Journal.operation_name(self, operation: Int) -> Str { @shift.line.name_of(operation - 1) }

// A shift keeps its own copy of the layout, so editing line.json doesn't change what was scanned.
data Saved {
  layout: Layout,
  hours: Hours,
  carried: Map<BundleNumber, Bundle> = Map(),
  entries: List<Entry>,
}

Saved is Json { is_saved = true }

pub fn Journal.to_json(self) -> Text {
  json.encode(Saved {
    layout: @shift.line.layout,
    hours: @hours,
    carried: @carried,
    entries: @entries,
  })
}

pub fn Journal.from_json(bytes: [u8]) -> Journal {
  saved = json.decode_strict<Saved>(bytes) catch e { fail Refused { reason: "{e}" } }
  saved_line = Line.new(saved.layout) catch e { fail Refused { reason: e.reason } }
  if not saved.hours.are_in_order() { fail Refused { reason: "Its hours are out of order." } }

  opened = replay(saved_line, saved.hours, saved.carried, saved.entries)
  for number, bundle in opened.carried {
    if not bundle.could_be_carried(opened.shift.line) {
      fail Refused { reason: "Bundle {number} isn't as a shift could have left it." }
    }
  }

  opened
}

fn replay(
  take line: Line,
  take hours: Hours,
  take carried: Map<BundleNumber, Bundle>,
  take entries: List<Entry>,
) -> Journal {
  claim if succeeds {
    identical(result.shift.line, old line)
      and result.hours == old hours
      and identical(result.carried, old carried)
      and result.entries == old entries
  }

  claim if fails {
    replayed(old line, old hours, old carried, old entries) is none
  }

  var current = opening(line, carried)
  for done, entry in entries {
    invariant identical(current.line, old line)
    invariant identical(replayed(old line, hours, carried, entries[..done]), some(current))

    proof refusal_is_final(old line, hours, carried, entries, done + 1)
    current = with_entry(current, hours, entry)
  }

  Journal { hours, carried, entries, shift: current }
}

// The shift before its first entry.
fn opening(take line: Line, carried: Map<BundleNumber, Bundle>) -> Shift {
  claim if succeeds {
    identical(result.line, old line)
      and identical(result.bundles.entry_list(), carried.entry_list())
  }

  claim if carried.is_empty() { succeeds and identical(result, Shift.new(old line)) }

  var current = Shift.new(line)
  for number, bundle in carried {
    invariant identical(current.bundles.entry_list() + _rest.entry_list(), carried.entry_list())

    current.carry_in(number, bundle) catch refusal {
      fail Refused { reason: explain(refusal, current.line) }
    }
  }

  current
}

// What a line's shift is after these entries, or none if one of them is refused.
spec fn replayed(
  line: Line,
  hours: Hours,
  carried: Map<BundleNumber, Bundle>,
  entries: [Entry],
) -> Shift? {
  last = entries.last() else return try_opening(line, carried)
  try_entry(try replayed(line, hours, carried, entries[..entries.size - 1]), hours, last)
}

fn try_opening(line: Line, carried: Map<BundleNumber, Bundle>) -> Shift? {
  opening(line, carried) catch _ { return none }
}

fn try_entry(current: Shift, hours: Hours, entry: Entry) -> Shift? {
  with_entry(current, hours, entry) catch _ { return none }
}

// Replaying what's saved of a journal is never refused, and gives the very same journal.
pub proof fn restart_changes_nothing(saved: Journal) {
  spec line = saved.shift.line
  claim if replay(line, saved.hours, saved.carried, saved.entries) fails _ { false }
  claim if replay(line, saved.hours, saved.carried, saved.entries) returns again {
    identical(again, saved)
  }
}

proof fn refusal_is_final(
  line: Line,
  hours: Hours,
  carried: Map<BundleNumber, Bundle>,
  entries: [Entry],
  count: Int,
) {
  require 0 <= count <= entries.size

  claim if replayed(line, hours, carried, entries[..count]) is none {
    replayed(line, hours, carried, entries) is none
  }

  if count < entries.size {
    refusal_is_final(line, hours, carried, entries[..entries.size - 1], count)
  }
}
