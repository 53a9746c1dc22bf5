// A made-up floor that knows what each operator is really doing. Work comes in a trickle, so people
// often sit idle, but everyone sews a bundle in exactly 12 minutes. Whatever else happens, the
// board must never find another pace.
import random { Rng }
import ./events { Event, Refused, cut, hold, move, release, scan, send_bundle_back, take_off }
import ./journal { Journal }
import ./line { Step }
import ./samples { ben, bodies, empty_journal, inspect, join, minute }
import ./station

const sewing_time = 720
const true_pace = 50.0
const changeover = 300

data Job { bundle: Int, step: Step, due: Int }

// `ready_at` is when each operator is next at their own machine. `half_sewn` has the time that's
// still needed, by bundle and step, where a hold cut a job short.
data Floor {
  today: Journal,
  jobs: Map<Size, Job> = Map(),
  ready_at: List<Int>,
  scans: Int = 0,
  half_sewn: Map<(Int, Step), Int> = Map(),
}

fn Floor.new() -> Floor {
  today = empty_journal()
  Floor { today, ready_at: List.filled(today.shift.workers.size, 0) }
}

fn Floor.enter(edit self, event: Event, now: Int) { @today.add(event, minute(0) + 1s * now) }

// True if someone has this bundle away from their own station.
fn Floor.is_with_helper(self, number: Int) -> Bool {
  @jobs.any((operator, job) => {
    job.bundle == number and @today.shift.workers[operator].station != some(job.step)
  })
}

fn Floor.finish_jobs(edit self, now: Int) {
  for operator, job in copy @jobs {
    if job.due > now { continue }
    _ = @jobs.swap_remove(operator)
    @enter(scan(operator + 1, job.bundle, job.step + 1), now)
    @scans += 1
    if @today.shift.workers[operator].station != some(job.step) {
      @ready_at[operator] = now + changeover
    }
  }
}

fn Floor.start_job(edit self, operator: Size, step: Step, now: Int) {
  if @jobs.has(operator) or @ready_at[operator] > now { return }
  bundle = @today.shift.pile(step).first_where(number => {
    not @jobs.any((_, job) => job.bundle == number and job.step == step)
  }) else return

  @jobs[operator] = Job {
    bundle,
    step,
    due: now + (@half_sewn.get((bundle, step)) else sewing_time),
  }
}

// A bundle is held, and whoever has it puts it down. Or a held one is released, or recut. The board
// can't know who is helping at another station, so their bundle is left alone.
fn Floor.hold_or_release(edit self, edit rng: Rng, now: Int) {
  number = rng.choice(
    @today.shift.bundles.filter((_, each) => not each.is_done(@today.shift.line)).keys()
  ) else return
  if @today.shift.bundles[number].is_held {
    if rng.chance(0.7) { return @enter(release(number), now) }
    @enter(take_off(number), now)
    @enter(cut(number), now)
    return @half_sewn.retain((key, _) => key.0 != number)
  }

  if @is_with_helper(number) { return }
  @enter(hold(number), now)
  for operator, job in @jobs.filter((_, each) => each.bundle == number) {
    @half_sewn[(number, job.step)] = job.due - now
    _ = @jobs.swap_remove(operator)
  }
}

// A bundle is sent back to one of the steps that it has passed. Whoever has that part of it puts it
// down, and it's sewn afresh from there on. As with a hold, a helper's bundle is left alone.
fn Floor.send_bundle_back(edit self, edit rng: Rng, now: Int) {
  on_line = @today.shift.bundles.filter(
    (_, each) => not each.is_held and not each.is_done(@today.shift.line)
  )
  number = rng.choice(on_line.keys()) else return
  step = rng.choice(@today.shift.bundles[number].done_at.keys()) else return
  again = [step, join, inspect]
  sewing = @jobs.filter((_, job) => job.bundle == number and again.has(job.step))
  if sewing.any((operator, job) => @today.shift.workers[operator].station != some(job.step)) {
    return
  }

  @enter(send_bundle_back(number, step + 1), now)
  for operator, _ in sewing { _ = @jobs.swap_remove(operator) }
  @half_sewn.retain((key, _) => key.0 != number or not again.has(key.1))
}

// A hold or a sending back turns out to be a mistake. If the bundle leaves a pile by that, whoever
// has it puts it down. Where it comes back, it's sewn afresh.
fn Floor.undo(edit self, edit rng: Rng, now: Int) {
  var mistakes = List<(Size, Int)>()
  for index, entry in @today.entries {
    match entry.event {
      :hold(range) => mistakes.push((index, range.first))
      :send_bundle_back(fault) => mistakes.push((index, fault.bundle))
      else => {}
    }
  }

  (index, number) = rng.choice(mistakes.last_items(4)) else return
  if @is_with_helper(number) { return }
  @today.undo(index, minute(0) + 1s * now) catch Refused(_) { return }
  @jobs.retain((_, job) => @today.shift.pile(job.step).has(job.bundle))
  @half_sewn.retain((key, _) => key.0 != number)
}

// Someone helps with a bundle at another station, or is moved. If they're moved, they either finish
// their bundle first or put it down, and whoever takes it starts it afresh. A changeover takes
// up to twice the listed time, or is over by the time that the move is entered.
fn Floor.disturb(edit self, edit rng: Rng, now: Int) {
  operator = rng.below(@today.shift.workers.size)
  home = copy @today.shift.workers[operator].station
  if @jobs.get(operator) is some(job) and home != some(job.step) { return }

  step =
    rng.choice(@today.shift.line.operators[operator].ratings.keys()) else panic("they're trained")
  if rng.chance(0.3) { return @start_job(operator, step, now) }

  operation: Int? = if home == some(step) { none } else { step + 1 }
  @enter(move(operator + 1, operation), now)
  if rng.chance(0.5) { _ = @jobs.swap_remove(operator) }
  @ready_at[operator] = now + 60 * rng.below(11)

  if operation is not none and not @jobs.has(operator) and rng.chance(0.3) {
    @ready_at[operator] = now
    @start_job(operator, step, now)
    if edit @jobs.get(operator) is some(job) {
      job.due = min(job.due, now + 60 * (1 + rng.below(12)))
    }
  }
}

fn Floor.check_board(self, now: Int) {
  for worker in @today.shift.workers {
    expect worker.timings.all(timing => timing.worked == sewing_time)
  }

  for operator, each in @today.shift.line.operators {
    for step, _ in each.ratings {
      if @today.shift.timed_pace(operator, step) is some(pace) {
        expect pace.per_hour() == true_pace
      }
    }
  }

  for step in 0..@today.shift.line.operations.size {
    expect station.report(@today.shift, step, now).status != :stalled
  }
}

// Runs four hours, a minute at a time. `unrest` is the chance of a disturbance in each, `holds`
// that of a hold or its end, `sendings_back` that of a bundle being sent back, and `undos` that of
// either being undone.
fn run_floor(
  seed: Int,
  unrest: F64,
  holds: F64 = 0.0,
  sendings_back: F64 = 0.0,
  undos: F64 = 0.0,
) -> Floor {
  var floor = Floor.new(), rng = random.new(seed)
  for now in 0..4 * 3600 by 60 {
    if rng.chance(0.08) { floor.enter(cut(now + 1), now) }
    floor.finish_jobs(now)
    if rng.chance(unrest) { floor.disturb(edit rng, now) }
    if rng.chance(holds) { floor.hold_or_release(edit rng, now) }
    if rng.chance(sendings_back) { floor.send_bundle_back(edit rng, now) }
    if rng.chance(undos) { floor.undo(edit rng, now) }
    for operator, worker in copy floor.today.shift.workers {
      if worker.station is some(step) { floor.start_job(operator, step, now) }
    }

    floor.check_board(now)
  }

  floor
}

test "however people move about, the board finds their true pace, and no stall" (seed: u32) {
  _ = run_floor(seed, unrest: 0.1)
}

test "however bundles are held, released and recut, the board finds the true pace" (seed: u32) {
  _ = run_floor(seed, unrest: each(0.0, 0.1), holds: each(0.05, 0.3))
}

test "however bundles are sent back, the board finds the true pace" (seed: u32) {
  (unrest, holds) = each((0.0, 0.0), (0.1, 0.1))
  _ = run_floor(seed, unrest, holds, sendings_back: each(0.03, 0.2))
}

test "however holds and sendings back are undone, the board finds the true pace" (seed: u32) {
  (unrest, holds, sendings_back) = each((0.0, 0.1, 0.0), (0.0, 0.0, 0.1), (0.1, 0.2, 0.2))
  _ = run_floor(seed, unrest, holds, sendings_back, undos: 0.1)
}

test "if everyone stays put, every bundle is timed" (seed: u32) {
  floor = run_floor(seed, unrest: 0.0)
  expect floor.today.shift.workers.sum(worker => worker.timings.size) == floor.scans
}

// Ben's day by the wall clock, from an hour before the shift until an hour after it. Outside
// working hours he sews on and off, but never without a scan in that time to show for it.
test "if someone sews outside working hours, the board still finds their true pace" (seed: u32) {
  var today = empty_journal(), rng = random.new(seed), to_sew = sewing_time, has_scanned = false
  for minutes in -60..570 {
    now = minute(minutes)
    if rng.chance(0.08) { today.add(cut(100 + minutes), now) }

    if to_sew == 0 and today.shift.pile(bodies).first() is some(bundle) {
      today.add(scan(ben + 1, bundle, bodies + 1), now)
      (to_sew, has_scanned) = (sewing_time, true)
      if today.shift.timed_pace(ben, bodies) is some(pace) { expect pace.per_hour() == true_pace }
    }

    is_working_time = today.hours.phase(now) is :working
    if is_working_time { has_scanned = false }
    sews = is_working_time
      or if has_scanned {
        rng.chance(0.5)
      } else {
        today.hours.phase(now + 1s * to_sew) is not :working
      }

    if sews and not today.shift.pile(bodies).is_empty() { to_sew -= 60 }
  }

  expect today.shift.timed_pace(ben, bodies) is not none
}
