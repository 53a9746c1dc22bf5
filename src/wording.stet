// What the board says about an entry: why it's refused, or what it did.
import zone { Zone }
import ./bundle { BundleNumber }
import ./events { Cut, Delivery, Event, Transfer }
import ./line { Badge, Line }
import ./shift { Refusal }

pub fn explain(refusal: Refusal, line: Line) -> Text {
  match refusal {
    :bundle_exists(number) => "Bundle {number} is already on the line."
    :no_bundle(number) => "There's no bundle {number}."
    :already_scanned(number, step) => "Bundle {number} was already scanned at {line.name_of(step)}."
    :not_scanned(number, step) => "Bundle {number} has no scan at {line.name_of(step)}."
    :not_ready(number, missing) =>
      "Bundle {number} hasn't been scanned at {line.names_of(missing)}."
    :not_trained(who, step) => "{line.operators[who].name} isn't trained for {line.name_of(step)}."
    :already_there(who) => "{line.operators[who].name} is already there."
    :no_shirt(number, shirt) => "Bundle {number} has no shirt {shirt}."
    :not_inspected(number) => "Bundle {number} hasn't reached {line.name_of(line.last_step())}."
    :already_in_repair(number, shirt) => "Shirt {shirt} of bundle {number} is already in repair."
    :not_in_repair(number, shirt) => "Shirt {shirt} of bundle {number} isn't in repair."
    :counted_earlier(number, shirt) => "Shirt {shirt} of bundle {number} left in an earlier shift."
    :out_of_order(number) => "Bundle {number} has skipped an operation."
    :not_arrived(number) => "Bundle {number} is expected, but hasn't been added with b."
    :not_expected_or_held(number) => "Bundle {number} isn't expected or on hold."
    :on_hold(number) => "Bundle {number} is on hold."
    :not_on_hold(number) => "Bundle {number} isn't on hold."
    :already_done(number) => "Bundle {number} is already through {line.name_of(line.last_step())}."
  }
}

// Says what an event that was accepted did.
pub fn describe(event: Event, line: Line, local: Zone) -> Text {
  match event {
    :cut(cut) => "{numbers(cut.first, cut.last)} added, {sizes(cut)}"
    :scan(ticket) => "{operator_name(line, ticket.badge)} finished bundle {ticket.bundle} at {operation_name(line, ticket.operation)}"
    :send_shirt_back(fault) => "Shirt {fault.shirt} of bundle {fault.bundle} sent back to {operation_name(line, fault.operation)}"
    :send_bundle_back(fault) =>
      "Bundle {fault.bundle} sent back to {operation_name(line, fault.operation)}"
    :pass(passed) => "Shirt {passed.shirt} of bundle {passed.bundle} passed after repair"
    :move(Transfer { badge, operation: some(number) }) =>
      "{operator_name(line, badge)} moved to {operation_name(line, number)}"
    :move(transfer) => "{operator_name(line, transfer.badge)} left the line"
    :expected(Delivery { bundles, due }) =>
      "{numbers(bundles.first, bundles.last)} due at {local.format("%H:%M", due)}, {sizes(bundles)}"
    :hold(range) => "{numbers(range.first, range.last)} put on hold"
    :release(range) => "{numbers(range.first, range.last)} released"
    :take_off(range) => "{numbers(range.first, range.last)} taken off"
    :interruption => "An entry was undone"
  }
}

fn numbers(first: BundleNumber, last: BundleNumber) -> Text {
  if first == last { "Bundle {first}" } else { "Bundles {first} to {last}" }
}

fn sizes(cut: Cut) -> Text {
  if not cut.other_sizes.is_empty() { return "of mixed sizes" }
  "of {cut.size.with_noun("shirt", "shirts")}{if cut.first == cut.last { "" } else { " each" }}"
}

fn operator_name(line: Line, badge: Badge) -> Text {
  operator = line.operators.first_where(each => each.badge == badge) else panic("no such badge")
  operator.name
}

fn operation_name(line: Line, operation: Int) -> Str { line.name_of(operation - 1) }
