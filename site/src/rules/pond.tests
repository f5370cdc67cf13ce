import shading { vec2 }
import ./fish { steps_per_second }
import ./light { clear_sky, under_bough }
import ./sky

const size = vec2(100, 60)

test "the scores count every fish at every step" {
  var pond = Pond([:lone, :small_groups], size, 1)
  for _ in 0..7 { pond.step(clear_sky()) }
  for _ in 0..3 { pond.step(under_bough(size / 2, 1000)) }
  expect pond.score(0) == Tally { shade: 24 * 3, exposure: 24 * 7 }
  expect pond.score(1) == Tally { shade: 36 * 3, exposure: 36 * 7 }
}

test "two pens with the same company fare exactly alike" {
  var pond = Pond([:small_groups, :lone, :small_groups], size, 1)
  for _ in 0..200 { pond.step(under_bough(vec2(30, 30), 16)) }
  expect pond.pens[0] == pond.pens[2] and pond.score(0).shade > 0
}

test "a fish keeps its place in a pen that's stretched" {
  var pond = Pond([:lone], size, 1)
  before = pond.pens[0].fish[5].pose.spot
  pond.resize(vec2(50, 120))
  expect pond.pens[0].fish[5].pose.spot == before * vec2(0.5, 2)
}

// One run says little: the groups' lead over lone fish averages 10 points, but can be nothing.
test "under drifting shade, small groups do better than lone fish, and a school does best" {
  set_time_limit(8m)
  var sums = [0, 0, 0]
  for seed in 1..=10 {
    var pond = Pond([:lone, :small_groups, :school], size, seed), light = clear_sky()
    for step in 0..90 * steps_per_second {
      light.time = F32(step) / steps_per_second
      light.boughs = sky.boughs_at(light.time, size, 1)
      pond.step(light)
    }

    for k in 0..3 {
      sums[k] += pond.score(k).shade * 100 / (pond.pens[k].fish.size * pond.steps)
    }
  }

  (lone, groups, school) = (sums[0] / 10, sums[1] / 10, sums[2] / 10)
  expect lone + 5 < groups and groups + 15 < school
}
