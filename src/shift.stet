// What's known about one shift, and the only ways to change it.
import ./bundle { Bundle, BundleNumber, Expected, Seconds, Shirt }
import ./line { BundleSize, Line, Rating, Step }
import ./worker { Pace, Timing, Worker }

// A timed pace is believed if it's within either of these.
const most_times_rating = 3
const most_percent_of_standard = 150

// `bundles` has those on the line, held or not, in the order that they were cut. `workers` matches
// the line's operators.
pub type Shift {
  pub readonly line: Line,
  pub readonly bundles: Map<BundleNumber, Bundle>,
  pub readonly expected: Map<BundleNumber, Expected>,
  pub readonly workers: List<Worker>,
} where workers.size == line.operators.size
  // No bundle gets past an operation until all of its own parts have arrived there.
  claim every _, bundle in @bundles { skips_nothing(bundle, @line) }
  // An expected bundle is never on the line, and a held one is never finished.
  claim every number, _ in @expected { not @bundles.has(number) }
  claim every _, bundle in @bundles { not is_held_and_done(bundle, @line) }
  claim every method { identical(@line, old @line) }

spec fn skips_nothing(bundle: Bundle, line: Line) -> Bool {
  every step in 0..line.operations.size {
    if bundle.done_at.has(step) {
      every input in line.operations[step].inputs { bundle.done_at.has(input) }
    }
  }
}

spec fn is_held_and_done(bundle: Bundle, line: Line) -> Bool {
  bundle.is_held and bundle.done_at.has(line.operations.size - 1)
}

pub type Refusal =
  | bundle_exists(BundleNumber)
  | no_bundle(BundleNumber)
  | already_scanned(BundleNumber, Step)
  | not_scanned(BundleNumber, Step)
  | not_ready(BundleNumber, missing: List<Step>)
  | not_trained(operator: Size, Step)
  | already_there(operator: Size)
  | no_shirt(BundleNumber, shirt: Int)
  | not_inspected(BundleNumber)
  | already_in_repair(BundleNumber, shirt: Int)
  | not_in_repair(BundleNumber, shirt: Int)
  | counted_earlier(BundleNumber, shirt: Int)
  | out_of_order(BundleNumber)
  | not_arrived(BundleNumber)
  | on_hold(BundleNumber)
  | not_on_hold(BundleNumber)
  | already_done(BundleNumber)
  | not_expected_or_held(BundleNumber)

// The shirts in a bundle are numbered from 1.
pub data Repair { bundle: BundleNumber, shirt: Int, step: Step }

pub fn Shift.new(take line: Line) -> Shift {
  claim identical(result.line, old line)
    and result.bundles.is_empty()
    and result.expected.is_empty()
  claim every operator, worker in result.workers {
    worker.station == result.line.operators[operator].station
      and worker.free_since == 0
      and worker.off_hours_at is none
      and not worker.is_changing_over
      and worker.timings.is_empty()
  }

  workers = line.operators.map(operator => Worker.new(operator.station))
  Shift { line, bundles: Map(), expected: Map(), workers }
}

// Records when a bundle is due from the cutting room, in place of anything that was said before.
pub fn Shift.expect_bundle(edit self, number: BundleNumber, coming: Expected) {
  claim fails == (old @bundles).has(number)
  claim if fails { identical(self, old self) }
  claim identical(@bundles, old @bundles) and @workers == old @workers
  claim if succeeds { @expected.get(number) == some(coming) }
  claim every other: BundleNumber {
    other == number or @expected.get(other) == (old @expected).get(other)
  }

  if @bundles.has(number) { fail Refusal.bundle_exists(number) }
  @expected[number] = coming
}

// Takes in a bundle from the cutting room, whether or not it was expected.
pub fn Shift.cut(edit self, number: BundleNumber, size: BundleSize, at: Seconds) {
  claim fails == (old @bundles).has(number)
  claim if fails { identical(self, old self) }
  claim @workers == old @workers
  claim output(@bundles, @line) == output(old @bundles, @line)
  claim keeps_others(@bundles, old @bundles, number)
  claim every other: BundleNumber {
    @expected.get(other) == if other == number { none } else { (old @expected).get(other) }
  }

  claim if succeeds {
    @bundles.get(number) is some(bundle)
      and bundle.available_since == at
      and bundle.done_at.is_empty()
      and not bundle.is_held
      and bundle.returned_to.is_empty()
      and bundle.sent_back_at.is_empty()
      and bundle.shirts.size == size
      and every shirt in bundle.shirts { shirt is :sound }
  }

  if @bundles.has(number) { fail Refusal.bundle_exists(number) }
  _ = @expected.swap_remove(number)
  @bundles[number] = Bundle.new(size, at)
}

// Takes in a bundle that the last shift left unfinished. It comes from a file, so it's checked.
pub fn Shift.carry_in(edit self, number: BundleNumber, take bundle: Bundle) {
  claim succeeds
    == (not (old @bundles).has(number)
      and not @expected.has(number)
      and skips_nothing(old bundle, @line)
      and not is_held_and_done(old bundle, @line))
  claim if fails { identical(self, old self) }
  claim if succeeds { identical(@bundles.get(number), some(old bundle)) }
  claim keeps_others(@bundles, old @bundles, number)
  claim @workers == old @workers and identical(@expected, old @expected)

  if @bundles.has(number) or @expected.has(number) { fail Refusal.bundle_exists(number) }
  if bundle.is_held and bundle.is_done(@line) { fail Refusal.already_done(number) }
  for step in 0..@line.operations.size {
    if bundle.done_at.has(step) and bundle.ready_at(@line, step) is none {
      fail Refusal.out_of_order(number)
    }
  }

  @bundles[number] = bundle
}

// The bundles that the next shift has to carry on with.
pub fn Shift.leftovers(self) -> Map<BundleNumber, Bundle> {
  claim every number: BundleNumber {
    if @bundles.get(number) is some(bundle) {
      identical(result.get(number), bundle.handed_over(@line))
    } else {
      not result.has(number)
    }
  }

  // Each shirt is either finished by this shift or left for the next, and never both.
  claim to_count(result) == to_count(@bundles) - output(@bundles, @line)
  claim output(result, @line) == 0

  var left = Map<BundleNumber, Bundle>()
  for number, bundle in @bundles {
    if bundle.handed_over(@line) is some(next) { left[number] = next }
  }

  left
}

// Why a bundle that isn't on the line can't be worked on.
fn Shift.absence(self, number: BundleNumber) -> Refusal {
  if @expected.has(number) { :not_arrived(number) } else { :no_bundle(number) }
}

// Records that an operator has finished a bundle at `step`. Working time stands still outside
// working hours, so `at` alone can't say whether it was then.
pub fn Shift.scan(
  edit self,
  operator: Size,
  number: BundleNumber,
  step: Step,
  at: Seconds,
  is_off_hours: Bool = false,
) {
  require operator < @line.operators.size and step < @line.operations.size

  claim succeeds
    == ((old @bundles).get(number) is some(before)
      and before.is_work_for(@line, step)
      and @line.operators[operator].ratings.has(step))
  claim if fails { identical(self, old self) }
  claim if succeeds {
    @bundles.get(number) is some(after) and after.done_at.get(step) == some(at)
  }

  // It moves on just that part of just that bundle.
  claim keeps_others(@bundles, old @bundles, number)
  claim if (old @bundles).get(number) is some(before) {
    @bundles.get(number) is some(after)
      and after.shirts == before.shirts
      and after.available_since == before.available_since
      and after.is_held == before.is_held
      and after.returned_to == before.returned_to
      and identical(after.sent_back_at, before.sent_back_at)
      and every other: Step {
        other == step or after.done_at.get(other) == before.done_at.get(other)
      }
  }

  // Only the last operation adds to the output, and it leaves out any shirt that's in repair.
  claim if succeeds and (old @bundles).get(number) is some(before) {
    output(@bundles, @line)
      == output(old @bundles, @line)
        + if step == @line.operations.size - 1 {
          before.shirts.count(shirt => shirt is :sound)
        } else {
          0
        }
  }

  // Only this operator is timed, and only while this bundle was there for them to sew.
  claim every other in 0..@workers.size {
    other == operator or @workers[other] == (old @workers)[other]
  }

  claim if @workers[operator].timings != (old @workers)[operator].timings {
    @workers[operator].timings.last() is some(timing)
      and (old @bundles).get(number) is some(before)
      and had_work_throughout(timing, before, step, @line.operations[step].inputs, at)
      and (timing.worked == 0 or at - timing.worked >= (old @workers)[operator].unsure_until)
  }

  claim if succeeds {
    @workers[operator].station == (old @workers)[operator].station
      and @workers[operator].off_hours_at == (if is_off_hours { some(at) } else { none })
  }

  // The first scan at a new station ends any changeover, so their next bundle can be timed from it.
  claim if succeeds and (old @workers)[operator].ends_changeover(step) {
    not @workers[operator].is_changing_over
      and @workers[operator].free_since == at
      and @workers[operator].unsure_until <= at
  }

  claim if succeeds and not (old @workers)[operator].ends_changeover(step) {
    @workers[operator].is_changing_over == (old @workers)[operator].is_changing_over
      and @workers[operator].free_since == max((old @workers)[operator].free_since, at)
      and @workers[operator].unsure_until
        == if @workers[operator].station == some(step) {
          (old @workers)[operator].unsure_until
        } else {
          max((old @workers)[operator].unsure_until, at + 60 * @line.layout.changeover_minutes)
        }
  }

  // All of the time since they were free and it was ready counts, and earlier timings are kept.
  claim if succeeds
      and (old @bundles).get(number) is some(before)
      and before.ready_at(@line, step) is some(ready)
      and (old @workers)[operator].is_timed(step, ready, is_off_hours)
      and not before.returned_to.has(step) {
    @workers[operator].timings.last() is some(timing)
      and @workers[operator].timings == (old @workers)[operator].timings + [timing]
      and timing.step == step
      and timing.shirts == before.shirts.size
      and timing.worked == max(at - max((old @workers)[operator].free_since, ready), 0)
  } else {
    @workers[operator].timings == (old @workers)[operator].timings
  }

  edit bundle = @bundles.get(number) else fail @absence(number)
  if bundle.is_held { fail Refusal.on_hold(number) }
  if bundle.done_at.has(step) { fail Refusal.already_scanned(number, step) }
  ready = bundle.ready_at(@line, step)
    else fail Refusal.not_ready(number, bundle.missing_inputs(@line, step))
  if not @line.operators[operator].ratings.has(step) { fail Refusal.not_trained(operator, step) }

  bundle.done_at[step] = at
  edit worker = @workers[operator]
  worker.finish(step, bundle.size(), ready, at, is_off_hours, bundle.returned_to.has(step))

  // They have yet to change over to their own station, and may or may not take the usual time.
  if worker.station != some(step) { worker.lose_track(at + @line.changeover_seconds()) }
}

// The time that's counted as work begins after the bundle was cut, released or sent back to
// `step`, and all of its parts had arrived.
spec fn had_work_throughout(
  timing: Timing,
  bundle: Bundle,
  step: Step,
  inputs: [Step],
  at: Int,
) -> Bool {
  start = at - timing.worked
  timing.worked == 0
    or (start >= bundle.available_since
      and start >= (bundle.sent_back_at.get(step) else 0)
      and every input in inputs {
        bundle.done_at.get(input) is some(arrived) and start >= arrived
      })
}

// Records that those at `steps` may have had to start afresh at `at`. So a bundle that they could
// have begun before then isn't timed, and the wait for a stall starts again. src/interruptions says
// when that happens.
pub fn Shift.interrupt(edit self, steps: [Step], at: Seconds) {
  claim identical(@bundles, old @bundles) and identical(@expected, old @expected)
  claim every operator, before in old @workers {
    @workers[operator].timings == before.timings
      and @workers[operator].station == before.station
      and @workers[operator].free_since == before.free_since
      and @workers[operator].is_changing_over == before.is_changing_over
      and @workers[operator].off_hours_at == before.off_hours_at
      and @workers[operator].unsure_until
        == if before.station is some(step) and steps.has(step) {
          max(before.unsure_until, at)
        } else {
          before.unsure_until
        }
  }

  for step in steps {
    for edit worker in @workers {
      if worker.station == some(step) { worker.lose_track(at) }
    }
  }
}

// Sets a bundle aside, with all of its parts.
pub fn Shift.hold(edit self, number: BundleNumber) {
  claim succeeds
    == ((old @bundles).get(number) is some(before)
      and not before.is_held
      and not before.done_at.has(@line.operations.size - 1))
  claim if fails { identical(self, old self) }
  claim keeps_others(@bundles, old @bundles, number)
  claim if succeeds and (old @bundles).get(number) is some(before) {
    identical(@bundles.get(number), some(Bundle { ..before, is_held: true }))
  }

  claim output(@bundles, @line) == output(old @bundles, @line)
  claim to_count(@bundles) == to_count(old @bundles)
  claim @workers == old @workers

  edit bundle = @bundles.get(number) else fail @absence(number)
  if bundle.is_held { fail Refusal.on_hold(number) }
  if bundle.is_done(@line) { fail Refusal.already_done(number) }
  bundle.is_held = true
}

// Puts a held bundle back, wherever its parts had got to.
pub fn Shift.release(edit self, number: BundleNumber, at: Seconds) {
  claim succeeds == ((old @bundles).get(number) is some(before) and before.is_held)
  claim if fails { identical(self, old self) }
  claim @workers == old @workers
  claim keeps_others(@bundles, old @bundles, number)
  claim output(@bundles, @line) == output(old @bundles, @line)
  claim if succeeds and (old @bundles).get(number) is some(before) {
    @bundles.get(number) is some(after)
      and not after.is_held
      and after.shirts == before.shirts
      and identical(after.done_at, before.done_at)
      and after.available_since == at
      and every step in 0..@line.operations.size {
        after.returned_to.has(step) == after.is_work_for(@line, step)
      }
  }

  edit bundle = @bundles.get(number) else fail Refusal.not_on_hold(number)
  if not bundle.is_held { fail Refusal.not_on_hold(number) }
  (bundle.is_held, bundle.available_since) = (false, at)

  var piles = List<Step>()
  for step in 0..@line.operations.size {
    if bundle.is_work_for(@line, step) { piles.push(step) }
  }

  bundle.returned_to = piles
}

// Forgets a bundle that's expected or held, so that its number can be used again.
pub fn Shift.take_off(edit self, number: BundleNumber) {
  claim succeeds
    == ((old @expected).has(number)
      or ((old @bundles).get(number) is some(before) and before.is_held))
  claim if fails { identical(self, old self) }
  claim if succeeds { not @bundles.has(number) and not @expected.has(number) }
  claim @workers == old @workers
  claim keeps_others(@bundles, old @bundles, number)
  claim every other: BundleNumber {
    other == number or @expected.get(other) == (old @expected).get(other)
  }

  // It was never through the last operation, so a recut doesn't finish its shirts a second time.
  claim output(@bundles, @line) == output(old @bundles, @line)
  claim if succeeds and (old @bundles).get(number) is some(before) { not before.is_done(@line) }

  if @expected.has(number) {
    _ = @expected.swap_remove(number)
  } else if @bundles.get(number) is some(bundle) and bundle.is_held {
    @bundles.retain((other, _) => other != number)  // The others have to stay in order.
  } else {
    fail Refusal.not_expected_or_held(number)
  }
}

// Moves an operator to a station, or off the line if `to` is none.
pub fn Shift.move(edit self, operator: Size, to: Step?, at: Seconds) {
  require operator < @workers.size

  claim succeeds
    == ((old @workers)[operator].station != to
      and if to is some(step) { @line.operators[operator].ratings.has(step) })
  claim if succeeds {
    @workers[operator].station == to
      and @workers[operator].is_changing_over
      and @workers[operator].free_since == at + 60 * @line.layout.changeover_minutes
  }

  // Nobody else is moved, and only those at the station that's left lose a timing by it.
  claim every other, before in old @workers {
    if succeeds and other != operator {
      @workers[other].station == before.station
        and @workers[other].free_since == before.free_since
        and @workers[other].is_changing_over == before.is_changing_over
        and @workers[other].unsure_until
          == if before.station is not none and before.station == (old @workers)[operator].station {
            max(before.unsure_until, at)
          } else {
            before.unsure_until
          }
    }
  }

  claim if fails { identical(self, old self) }
  claim identical(@bundles, old @bundles)
  claim every each in 0..@workers.size {
    @workers[each].timings == (old @workers)[each].timings
      and @workers[each].off_hours_at == (old @workers)[each].off_hours_at
  }

  if @workers[operator].station == to { fail Refusal.already_there(operator) }
  if to is some(step) and not @line.operators[operator].ratings.has(step) {
    fail Refusal.not_trained(operator, step)
  }

  // They may leave a bundle behind, for someone who had nothing to sew until now.
  if @workers[operator].station is some(from) { @interrupt([from], at) }
  @workers[operator].move_to(to, at + @line.changeover_seconds())
}

// The operators who are at `step` now.
pub fn Shift.crew(self, step: Step) -> List<Size> {
  claim result == range_list(0, @workers.size).filter(each => @workers[each].station == some(step))
  claim every operator, worker in @workers {
    result.has(operator) == (worker.station == some(step))
  }

  claim every at in 1..result.size { result[at - 1] < result[at] }

  var crew = List<Size>()
  for operator, worker in @workers {
    if worker.station == some(step) { crew.push(operator) }
  }

  crew
}

// An operator's pace at a step that they're trained for. It's their rating until they've been
// timed.
pub fn Shift.pace(self, operator: Size, step: Step) -> Pace {
  require operator < @workers.size and step < @line.operations.size

  spec sewing = worker.recent_sewing(@workers[operator].timings, step)
  spec standard = @line.operations[step].seconds
  claim @line.operators[operator].ratings.get(step) is some(rating)
    and if 0 < 100 * standard * sewing.shirts <= max(3 * rating, 150) * sewing.seconds {
      result.shirts == sewing.shirts and result.seconds == sewing.seconds
    } else {
      result.shirts == rating and result.seconds == 100 * standard
    }

  @timed_pace(operator, step) else @rated_pace(operator, step)
}

// However long an operator went without work, the board gives them the same pace.
pub proof fn waits_leave_pace_alone(supplied: Shift, starved: Shift, operator: Size, step: Step) {
  require identical(supplied.line, starved.line)
  require operator < supplied.workers.size and step < supplied.line.operations.size

  spec (a, b) = (supplied.workers[operator].timings, starved.workers[operator].timings)

  require worker.same_but_for_waits(a, b)

  claim if supplied.pace(operator, step) returns usual
      and starved.pace(operator, step) returns pace {
    pace == usual
  }

  worker.waits_are_not_sewing(a, b, step)
}

// A ticket that's entered late lets the next one be scanned seconds after it. So a pace that's far
// above both the rating and the standard isn't believed until more bundles have evened it out.
pub fn Shift.timed_pace(self, operator: Size, step: Step) -> Pace? {
  require operator < @workers.size and step < @line.operations.size

  // No rating, however low, hides a pace of up to 150% of the standard.
  spec sewing = worker.recent_sewing(@workers[operator].timings, step)
  claim if 0 < 100 * @line.operations[step].seconds * sewing.shirts <= 150 * sewing.seconds {
    result is some(pace) and pace.shirts == sewing.shirts and pace.seconds == sewing.seconds
  }

  measured = try @workers[operator].measured_pace(step)
  most_percent = max(most_times_rating * @rating(operator, step), most_percent_of_standard)
  standard_time = measured.shirts * @line.operations[step].seconds
  if 100 * standard_time <= most_percent * measured.seconds { measured } else { none }
}

fn Shift.rated_pace(self, operator: Size, step: Step) -> Pace {
  Pace { shirts: @rating(operator, step), seconds: 100 * @line.operations[step].seconds }
}

fn Shift.rating(self, operator: Size, step: Step) -> Rating {
  @line.operators[operator].ratings.get(step) else panic("the operator isn't trained")
}

// The shirts an hour that a station sews while all of its operators have work.
pub fn Shift.station_pace(self, step: Step) -> F64 {
  var total = 0.0
  for operator in @crew(step) { total += @pace(operator, step).per_hour() }
  total
}

// The numbers of the bundles that `step` can work on.
pub fn Shift.pile(self, step: Step) -> List<BundleNumber> {
  require step < @line.operations.size

  claim every number: BundleNumber {
    result.has(number) == (@bundles.get(number) is some(bundle) and bundle.is_work_for(@line, step))
  }

  // Nobody is ever given a bundle that's expected or held.
  claim every number in result {
    not @expected.has(number) and @bundles.get(number) is some(bundle) and not bundle.is_held
  }

  var pile = List<BundleNumber>()
  for number, bundle in @bundles {
    if bundle.is_work_for(@line, step) { pile.push(number) }
  }

  pile
}

// Sends a shirt back to `step`. That's done at the last operation, before or after its scan.
pub fn Shift.send_shirt_back(edit self, number: BundleNumber, shirt: Int, step: Step) {
  require step < @line.operations.size

  claim succeeds
    == ((old @bundles).get(number) is some(before)
      and 1 <= shirt <= before.shirts.size
      and not before.is_held
      and before.shirts[shirt - 1] is :sound
      and every input in @line.operations[@line.operations.size - 1].inputs {
        before.done_at.has(input)
      })

  claim if fails { identical(self, old self) }
  claim @workers == old @workers
  claim if succeeds {
    (old @bundles).get(number) is some(before)
      and output(@bundles, @line) == output(old @bundles, @line) - one_if_done(before, @line)
  }

  claim if succeeds {
    sets_shirt(@bundles, old @bundles, number, shirt, :in_repair(step))
  }

  edit bundle = @bundles.get(number) else fail @absence(number)
  if bundle.is_held { fail Refusal.on_hold(number) }
  if not 1 <= shirt <= bundle.shirts.size { fail Refusal.no_shirt(number, shirt) }
  if bundle.ready_at(@line, @line.last_step()) is none { fail Refusal.not_inspected(number) }
  match bundle.shirts[shirt - 1] {
    :sound => bundle.shirts[shirt - 1] = :in_repair(step)
    :in_repair(_) => fail Refusal.already_in_repair(number, shirt)
    :counted_earlier => fail Refusal.counted_earlier(number, shirt)
  }
}

// Sends a whole bundle back to `step`, to be sewn again from there on.
pub fn Shift.send_bundle_back(edit self, number: BundleNumber, step: Step, at: Seconds) {
  require step < @line.operations.size

  claim succeeds
    == ((old @bundles).get(number) is some(before)
      and not before.is_held
      and before.done_at.has(step)
      and not before.done_at.has(@line.operations.size - 1))
  claim if fails { identical(self, old self) }
  claim keeps_others(@bundles, old @bundles, number) and identical(@expected, old @expected)
  claim @workers == old @workers
  claim output(@bundles, @line) == output(old @bundles, @line)
  claim to_count(@bundles) == to_count(old @bundles)

  // It loses just the scans from `step` on, and no release stops it from being timed there.
  spec lost = (old @line).steps_from(step)
  claim if succeeds and (old @bundles).get(number) is some(before) {
    @bundles.get(number) is some(after)
      and after.shirts == before.shirts
      and after.available_since == before.available_since
      and every other: Step {
        after.done_at.get(other) == (if lost.has(other) { none } else { before.done_at.get(other) })
          and after.returned_to.has(other)
            == (before.returned_to.has(other) and not lost.has(other))
          and after.sent_back_at.get(other)
            == if other == step {
              some(at)
            } else if lost.has(other) {
              none
            } else {
              before.sent_back_at.get(other)
            }
      }
  }

  // It's in that pile again, nobody is charged for the time before, and its other parts carry on.
  claim if succeeds and (old @bundles).get(number) is some(before) {
    @bundles.get(number) is some(after)
      and after.is_work_for(@line, step)
      and after.ready_at(@line, step) is some(ready)
      and ready >= at
      and every other in 0..@line.operations.size {
        lost.has(other) or after.is_work_for(@line, other) == before.is_work_for(@line, other)
      }
  }

  // It's in no other pile from `step` on.
  claim if succeeds and @bundles.get(number) is some(after) {
    every other in lost { other == step or not after.is_work_for(@line, other) }
  }

  edit bundle = @bundles.get(number) else fail @absence(number)
  if bundle.is_held { fail Refusal.on_hold(number) }
  if not bundle.done_at.has(step) { fail Refusal.not_scanned(number, step) }
  if bundle.is_done(@line) { fail Refusal.already_done(number) }

  again = @line.steps_from(step)
  bundle.done_at.retain((other, _) => not again.has(other))
  bundle.returned_to.retain(other => not again.has(other))
  bundle.sent_back_at.retain((other, _) => not again.has(other))
  bundle.sent_back_at[step] = at
}

// No shirt is finished while its bundle lacks a scan anywhere, such as one that it lost when it was
// sent back.
pub proof fn finishing_takes_every_scan(shift: Shift, number: BundleNumber, step: Step) {
  require step < shift.line.operations.size
  decreases shift.line.operations.size - step

  claim if shift.bundles.get(number) is some(bundle) and not bundle.done_at.has(step) {
    not bundle.is_done(shift.line) and bundle.finished_shirts(shift.line) == 0
  }

  if shift.line.next_step(step) is some(next) { finishing_takes_every_scan(shift, number, next) }
}

// Records that a repaired shirt has passed inspection.
pub fn Shift.pass_repair(edit self, number: BundleNumber, shirt: Int) {
  claim succeeds
    == ((old @bundles).get(number) is some(before)
      and 1 <= shirt <= before.shirts.size
      and before.shirts[shirt - 1] is :in_repair(_))
  claim if fails { identical(self, old self) }
  claim @workers == old @workers
  claim if succeeds {
    (old @bundles).get(number) is some(before)
      and output(@bundles, @line) == output(old @bundles, @line) + one_if_done(before, @line)
  }

  claim if succeeds { sets_shirt(@bundles, old @bundles, number, shirt, :sound) }

  edit bundle = @bundles.get(number) else fail @absence(number)
  if not 1 <= shirt <= bundle.shirts.size { fail Refusal.no_shirt(number, shirt) }
  if bundle.shirts[shirt - 1] is not :in_repair(_) { fail Refusal.not_in_repair(number, shirt) }
  bundle.shirts[shirt - 1] = :sound
}

pub fn Shift.repairs(self) -> List<Repair> {
  var repairs = List<Repair>()
  for number, bundle in @bundles {
    for index, shirt in bundle.shirts {
      if shirt is :in_repair(step) {
        repairs.push(Repair { bundle: number, shirt: index + 1, step })
      }
    }
  }

  repairs
}

pub fn Shift.finished_shirts(self) -> Size {
  claim result == output(@bundles, @line)

  // However many repairs there have been, no more shirts are finished than were cut.
  claim result <= @bundles.values().sum(bundle => bundle.shirts.size)

  var total = 0
  for _, bundle in @bundles { total += bundle.finished_shirts(@line) }
  total
}

pub fn Shift.cut_shirts(self) -> Size {
  claim result == to_count(@bundles)

  var total = 0
  for _, bundle in @bundles { total += bundle.open_shirts() }
  total
}

pub fn Shift.expected_shirts(self) -> Size {
  claim result == @expected.values().sum(coming => coming.size)

  var total = 0
  for _, coming in @expected { total += coming.size }
  total
}

pub fn Shift.late_shirts(self, now: Moment) -> Size {
  claim result == @expected.values().sum(coming => if coming.due <= now { coming.size } else { 0 })

  var total = 0
  for _, coming in @expected {
    if coming.is_late(now) { total += coming.size }
  }

  total
}

pub fn Shift.held_shirts(self) -> Size {
  claim result
    == @bundles.values().sum(bundle => if bundle.is_held { bundle.shirts.size } else { 0 })

  var total = 0
  for _, bundle in @bundles {
    if bundle.is_held { total += bundle.size() }
  }

  total
}

// Each shirt whose bundle is through the last operation counts once, unless it's away for repair.
spec fn output(bundles: Map<BundleNumber, Bundle>, line: Line) -> Int {
  bundles.values().sum(bundle => {
    if bundle.done_at.has(line.operations.size - 1) {
      bundle.shirts.count(shirt => shirt is :sound)
    } else {
      0
    }
  })
}

spec fn one_if_done(bundle: Bundle, line: Line) -> Int {
  if bundle.done_at.has(line.operations.size - 1) { 1 } else { 0 }
}

// The shirts that no earlier shift has counted.
spec fn to_count(bundles: Map<BundleNumber, Bundle>) -> Int {
  bundles.values().sum(bundle => bundle.shirts.count(shirt => shirt is not :counted_earlier))
}

spec fn keeps_others(
  after: Map<BundleNumber, Bundle>,
  before: Map<BundleNumber, Bundle>,
  number: Int,
) -> Bool {
  every other: BundleNumber {
    other == number or identical(after.get(other), before.get(other))
  }
}

// That one shirt is now in `state`, and nothing else has changed.
spec fn sets_shirt(
  after: Map<BundleNumber, Bundle>,
  before: Map<BundleNumber, Bundle>,
  number: BundleNumber,
  shirt: Int,
  state: Shirt,
) -> Bool {
  keeps_others(after, before, number)
    and before.get(number) is some(was)
    and after.get(number) is some(now)
    and 1 <= shirt <= was.shirts.size
    and now.shirts == was.shirts.with_item_at(shirt - 1, state)
    and identical(now, Bundle { ..was, shirts: now.shirts })
}
