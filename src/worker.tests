type Minutes = Int where 1 <= it <= 30

fn per_hour(sewer: Worker, step: Step) -> F64? {
  sewer.measured_pace(step).map(pace => pace.per_hour())
}

test "with work waiting, a bundle takes from one scan to the next" {
  var sewer = Worker.new(0)
  expect per_hour(sewer, 0) is none
  sewer.finish(0, 10, ready: 0, at: 500)
  sewer.finish(0, 10, ready: 0, at: 1200)
  expect per_hour(sewer, 0) == 60.0
}

test "a wait for work is kept apart from the time spent sewing" {
  var sewer = Worker.new(0)
  sewer.finish(0, 10, ready: 3000, at: 3600)
  expect sewer.timings == [Timing { step: 0, shirts: 10, worked: 600, waited: 3000 }]
}

test "waits of any length leave the pace as it would have been" (bundles: List<(u16, Minutes)>) {
  var supplied = Worker.new(0), starved = Worker.new(0)
  for (wait, minutes) in bundles {
    supplied.finish(0, 10, ready: 0, at: supplied.free_since + 60 * minutes)
    arrival = starved.free_since + wait
    starved.finish(0, 10, ready: arrival, at: arrival + 60 * minutes)
    expect starved.measured_pace(0) == supplied.measured_pace(0)
  }
}

test "the pace follows the last six bundles" {
  var sewer = Worker.new(0)
  sewer.finish(0, 10, ready: 0, at: 4200)
  for count in 1..=5 { sewer.finish(0, 10, ready: 0, at: 4200 + 600 * count) }
  expect per_hour(sewer, 0) == 30.0
  sewer.finish(0, 10, ready: 0, at: 7800)
  expect per_hour(sewer, 0) == 60.0
}

test "time off the line or at another station isn't counted" {
  var sewer = Worker.new(0)
  sewer.finish(0, 10, ready: 0, at: 600)
  sewer.move_to(none, 600)
  sewer.move_to(1, 9000)
  for at in [9900, 10_200] { sewer.finish(1, 10, ready: 0, at) }
  expect per_hour(sewer, 0) == 60.0 and per_hour(sewer, 1) == 120.0
}

test "a bundle finished at another station, or in no time, gives no pace" {
  var sewer = Worker.new(0)
  sewer.finish(1, 10, ready: 0, at: 600)
  sewer.finish(0, 10, ready: 0, at: 600)
  expect per_hour(sewer, 0) is none and per_hour(sewer, 1) is none
}
