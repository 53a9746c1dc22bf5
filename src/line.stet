// The layout of a sewing line: its operations, the order that they come in, and who can do each.
import json { Json }
import ./hours { Period }

pub const max_bundle_size = 1000

// A position in `Line.operations`. Tickets and the screen count from 1 instead.
pub type Step = Size

pub type Name = Text where not it.is_blank(), "can't be blank"
pub type Badge = Int where it >= 1
pub type BundleSize = Int where 1 <= it <= max_bundle_size
pub type StandardSeconds = Int where 1 <= it <= 3600

// An operator's usual pace at an operation, as a percentage of the standard pace.
pub type Rating = Int where 1 <= it <= 1000

// `seconds` is the standard time for one shirt. An operation with several inputs is a joining step,
// and one with none takes bundles from the cutting room.
pub data Operation { name: Text, seconds: StandardSeconds, inputs: List<Step> }

// `station` is where they begin the shift. `ratings` has the operations that they're trained for.
pub data Operator { badge: Badge, name: Text, station: Step?, ratings: Map<Step, Rating> }

// An operation comes after its inputs, and each but the last is the input of another.
pub data Line { layout: Layout, operations: List<Operation>, operators: List<Operator> }
  where operations.size > 0
    and every step in 0..operations.size {
      every input in operations[step].inputs { input < step }
    }
    and every step in 0..operations.size - 1 {
      any later in operations { later.inputs.has(step) }
    }

// The line as line.json describes it, where operations go by their names.
pub data Layout is Json {
  name: Name,
  hours: List<Period>,
  bundle_size: BundleSize,
  changeover_minutes: ChangeoverMinutes = 5,
  operations: List<OperationLayout>,
  operators: List<OperatorLayout>,
}

pub type ChangeoverMinutes = Int where 0 <= it <= 1440
pub data OperationLayout { name: Name, seconds: StandardSeconds, after: List<Text> = [] }
pub data OperatorLayout { badge: Badge, name: Name, station: Text?, trained: Map<Text, Rating> }

pub data BadLayout { reason: Text }

pub fn Line.from_json(bytes: [u8]) -> Line {
  layout = json.decode_strict<Layout>(bytes) catch e { fail BadLayout { reason: "{e}" } }
  Line.new(layout)
}

pub fn Line.new(take layout: Layout) -> Line {
  if not hours.fit_in_a_day(layout.hours) {
    fail BadLayout { reason: "the hours have to follow one another, within one day" }
  }

  operations = read_operations(layout.operations)
  var operators = List<Operator>()
  for operator in layout.operators {
    if operators.any(other => other.badge == operator.badge) {
      fail BadLayout { reason: "two operators have badge {operator.badge}" }
    }

    operators.push(read_operator(operator, operations))
  }

  Line { layout, operations, operators }
}

// Each operation but the last has to feed exactly one later one, so that all of a bundle's parts
// end up in the same shirts.
fn read_operations(layouts: [OperationLayout]) -> List<Operation> {
  var operations = List<Operation>(), unused = List<Step>()
  for step, layout in layouts {
    if find_step(operations, layout.name) is not none {
      fail BadLayout { reason: "two operations are named {layout.name}" }
    }

    var inputs = List<Step>()
    for name in layout.after {
      input = find_step(operations, name)
        else fail BadLayout { reason: "{layout.name} comes after {name}, which isn't above it" }
      at = unused.find(input) else fail BadLayout { reason: "the parts from {name} are used twice" }
      inputs.push(unused.remove(at))
    }

    operations.push(Operation { name: layout.name, seconds: layout.seconds, inputs })
    unused.push(step)
  }

  match unused {
    [] => fail BadLayout { reason: "there are no operations" }
    [_] => operations
    [stray, ..] => fail BadLayout { reason: "nothing comes after {operations[stray].name}" }
  }
}

fn read_operator(layout: OperatorLayout, operations: [Operation]) -> Operator {
  var ratings = Map<Step, Rating>(), station: Step? = none
  for name, rating in layout.trained {
    step = find_step(operations, name) else fail BadLayout {
      reason: "{layout.name} is trained for {name}, which isn't an operation",
    }

    ratings[step] = rating
    if layout.station is some(first) and first == name { station = step }
  }

  if layout.station is some(name) and station is none {
    fail BadLayout { reason: "{layout.name} isn't trained for their station, {name}" }
  }

  Operator { badge: layout.badge, name: layout.name, station, ratings }
}

fn find_step(operations: [Operation], name: Str) -> Step? {
  operations.find_where(operation => operation.name == name)
}

pub fn Line.steps(self) -> List<Step> { List.filled_by(@operations.size, step => step) }

// The operation that a shirt is finished by.
pub fn Line.last_step(self) -> Step { @operations.size - 1 }

pub fn Line.changeover_seconds(self) -> Size { 60 * @layout.changeover_minutes }

// Returns the operation that takes this one's parts, or none for the last.
pub fn Line.next_step(self, step: Step) -> Step? {
  claim (result is none) == (step >= @operations.size - 1)
  claim if result is some(next) {
    step < next < @operations.size and @operations[next].inputs.has(step)
  }

  @operations.find_where(operation => operation.inputs.has(step))
}

// `step`, and every operation that comes after it, directly or not.
pub fn Line.steps_from(self, step: Step) -> List<Step> {
  claim every other in 0..@operations.size {
    result.has(other)
      == (other == step or any input in @operations[other].inputs { result.has(input) })
  }

  claim every other in result { step <= other < @operations.size }

  var steps = List<Step>()
  for other, operation in @operations {
    if other == step or operation.inputs.any(input => steps.has(input)) { steps.push(other) }
  }

  steps
}

pub fn Line.name_of(self, step: Step) -> Str { @operations[step].name }

pub fn Line.names_of(self, steps: [Step]) -> Text {
  steps.map(step => @operations[step].name).join(" and ")
}

// True if a half-sewn bundle means the same on both lines. Standard times may differ.
pub fn Line.has_same_flow(self, other: Line) -> Bool {
  @operations.map(each => (each.name, each.inputs))
    == other.operations.map(each => (each.name, each.inputs))
}
