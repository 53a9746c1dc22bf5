// What's known about one shift, and the only ways to change it.
import ./bundle { Bundle, BundleNumber, Seconds }
import ./line { BundleSize, Line, Step }

// Bundles are kept in the order that they were cut.
pub type Shift { pub readonly line: Line, pub readonly bundles: Map<BundleNumber, Bundle> }
  // No bundle gets past an operation until all of its own parts have arrived there.
  claim every _, bundle in @bundles { skips_nothing(bundle, @line) }

spec fn skips_nothing(bundle: Bundle, line: Line) -> Bool {
  every step in 0..line.operations.size {
    if bundle.done_at.has(step) {
      every input in line.operations[step].inputs { bundle.done_at.has(input) }
    }
  }
}

pub type Refusal =
  | bundle_exists(BundleNumber)
  | no_bundle(BundleNumber)
  | already_scanned(BundleNumber, Step)
  | not_ready(BundleNumber, missing: List<Step>)
  | not_trained(operator: Size, Step)

pub fn Shift.new(take line: Line) -> Shift { Shift { line, bundles: Map() } }

// Takes in a bundle from the cutting room.
pub fn Shift.cut(edit self, number: BundleNumber, size: BundleSize, at: Seconds) {
  claim fails == (old @bundles).has(number)
  claim if fails { identical(self, old self) }

  if @bundles.has(number) { fail Refusal.bundle_exists(number) }
  @bundles[number] = Bundle { size, cut_at: at }
}

// Records that an operator has finished a bundle at `step`.
pub fn Shift.scan(edit self, operator: Size, number: BundleNumber, step: Step, at: Seconds) {
  require operator < @line.operators.size and step < @line.operations.size

  claim succeeds
    == ((old @bundles).get(number) is some(before)
      and before.is_work_for(@line, step)
      and @line.operators[operator].ratings.has(step))
  claim if fails { identical(self, old self) }
  claim if succeeds {
    @bundles.get(number) is some(after) and after.done_at.get(step) == some(at)
  }

  edit bundle = @bundles.get(number) else fail Refusal.no_bundle(number)
  if bundle.done_at.has(step) { fail Refusal.already_scanned(number, step) }
  if bundle.ready_at(@line, step) is none {
    fail Refusal.not_ready(number, bundle.missing_inputs(@line, step))
  }

  if not @line.operators[operator].ratings.has(step) { fail Refusal.not_trained(operator, step) }
  bundle.done_at[step] = at
}

// The numbers of the bundles that `step` can work on.
pub fn Shift.pile(self, step: Step) -> List<BundleNumber> {
  require step < @line.operations.size

  claim every number: BundleNumber {
    result.has(number) == (@bundles.get(number) is some(bundle) and bundle.is_work_for(@line, step))
  }

  var pile = List<BundleNumber>()
  for number, bundle in @bundles {
    if bundle.is_work_for(@line, step) { pile.push(number) }
  }

  pile
}

pub fn Shift.finished_shirts(self) -> Size {
  var total = 0
  for _, bundle in @bundles { total += bundle.finished_shirts(@line) }
  total
}

pub fn Shift.cut_shirts(self) -> Size {
  var total = 0
  for _, bundle in @bundles { total += bundle.size }
  total
}
