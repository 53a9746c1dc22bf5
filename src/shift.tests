import ./samples { ana, ben, bodies, cy, di, inspect, join, sew, shift_with, sleeves }

test "a cut bundle is work for the first step of each part" {
  today = shift_with(2)
  expect today.pile(sleeves) == [1, 2] and today.pile(bodies) == [1, 2]
  expect today.pile(join) == [] and today.cut_shirts() == 20
}

test "sleeves from one bundle and bodies from another aren't work for the joining step" {
  var today = shift_with(2)
  today.scan(ana, 1, sleeves, at: 600)
  today.scan(ben, 2, bodies, at: 600)
  expect today.pile(join) == []
  expect today.scan(cy, 1, join, at: 700) fails :not_ready(1, [1])

  today.scan(ben, 1, bodies, at: 1200)
  expect today.pile(join) == [1]
}

test "shirts are finished by the last operation" {
  var today = shift_with(2)
  sew(edit today, 2, at: 600)
  today.scan(ana, 1, sleeves, at: 700)
  expect today.finished_shirts() == 10
}

test "a ticket counts once" {
  var today = shift_with(1)
  sew(edit today, 1, at: 600)
  expect today.scan(di, 1, inspect, at: 601) fails :already_scanned(1, 3)
  expect today.cut(1, 5, at: 602) fails :bundle_exists(1)
  expect today.finished_shirts() == 10
}

test "a scan needs a known bundle and a trained operator" {
  var today = shift_with(1)
  expect today.scan(ana, 2, sleeves, at: 1) fails :no_bundle(2)
  expect today.scan(ana, 1, bodies, at: 1) fails :not_trained(0, 1)
}
