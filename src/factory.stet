// A pretend factory floor, for the demo. Its operators sew at paces that the board isn't told, and
// all that the board gets from them is their scans.
import random { Rng }
import ./bundle { BundleNumber, Seconds }
import ./events { Event, Passed, Refused, ShirtFault, Ticket }
import ./journal { Journal }
import ./line { Badge, Step }
import ./shift { Shift }

const tick = 5s

// Everyone sews at about their rating, except that this operator is having a bad day.
const slow_badge: Badge = 6
const slow_percent = 60

// How often inspection finds a faulty shirt in a bundle.
const fault_chance = 0.35

data Job { bundle: BundleNumber, step: Step, due: Seconds }
data Mending { shirt: Passed, due: Seconds }

// `jobs` has the bundle that each busy operator has in hand.
pub type Factory {
  pub readonly now: Moment,
  rng: Rng,
  jobs: Map<Size, Job> = Map(),
  mending: List<Mending> = [],
}

pub fn Factory.new(now: Moment, seed: Int) -> Factory { Factory { now, rng: random.new(seed) } }

// Working time starts again, so bundles are picked up afresh, and repairs come back first thing.
pub fn Factory.start_shift(edit self, start: Moment) {
  @now = start
  @jobs.clear()
  for edit each in @mending { each.due = 0 }
}

// Lets time pass, up to the end of the shift, and enters what happens.
pub fn Factory.run_for(edit self, time: Duration, edit today: Journal) {
  until = min(@now + time, today.hours.end())
  while @now < until {
    @now += tick
    worked = today.hours.worked_by(@now)
    @finish_jobs(worked, edit today)
    @start_jobs(worked, today.shift)
  }
}

fn Factory.finish_jobs(edit self, worked: Seconds, edit today: Journal) {
  // An operator puts their bundle down if they've been moved, or it has left their pile by hand.
  @jobs.retain((operator, job) => {
    today.shift.workers[operator].station == some(job.step)
      and today.shift.pile(job.step).has(job.bundle)
  })

  for operator, job in copy @jobs {
    if job.due > worked { continue }
    _ = @jobs.swap_remove(operator)
    badge = today.shift.line.operators[operator].badge
    @enter(:scan(Ticket { badge, bundle: job.bundle, operation: job.step + 1 }), edit today)
    if job.step == today.shift.line.last_step() and @rng.chance(fault_chance) {
      @find_fault(job.bundle, worked, edit today)
    }
  }

  for each in @mending {
    if each.due <= worked { @enter(:pass(each.shirt), edit today) }
  }

  @mending.retain(each => each.due > worked)
}

fn Factory.find_fault(edit self, bundle: BundleNumber, worked: Seconds, edit today: Journal) {
  shirt = 1 + @rng.below(size_of(today.shift, bundle))
  operation = 1 + @rng.below(today.shift.line.last_step())
  @enter(:send_shirt_back(ShirtFault { bundle, shirt, operation }), edit today)
  @mending.push(Mending { shirt: Passed { bundle, shirt }, due: worked + 600 + @rng.below(1200) })
}

fn Factory.start_jobs(edit self, worked: Seconds, current: Shift) {
  for index, worker in current.workers {
    step = worker.station else continue
    if @jobs.has(index) or worker.free_since > worked { continue }
    bundle = current.pile(step).first_where(number => {
      not @jobs.any((_, job) => job.bundle == number and job.step == step)
    }) else continue

    operator = current.line.operators[index]
    rating = operator.ratings.get(step) else panic("operators are trained for their stations")
    percent = if operator.badge == slow_badge { slow_percent } else { rating }
    standard = size_of(current, bundle) * current.line.operations[step].seconds
    @jobs[index] = Job { bundle, step, due: worked + standard * (88 + @rng.below(25)) / percent }
  }
}

fn size_of(current: Shift, number: BundleNumber) -> Size {
  (current.bundles.get(number) else panic("a bundle in hand has been cut")).size()
}

// It's only refused if the person watching has already entered it by hand.
fn Factory.enter(self, event: Event, edit today: Journal) {
  today.add(event, @now) catch Refused(_) {}
}
