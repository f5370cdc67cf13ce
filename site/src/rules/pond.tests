import shading { vec2 }
import ./fish { steps_per_second }
import ./light { clear_sky, under_bough }
import ./sky

const size = vec2(100, 60)

test "the scores count every fish at every step" {
  var pond = Pond([:lone, :small_groups], size, 1)
  for _ in 0..7 { pond.step(clear_sky()) }
  for _ in 0..3 { pond.step(under_bough(size / 2, 1000)) }
  expect pond.score(0) == Tally { shade: 24 * 3, exposure: 24 * 7 }
  expect pond.score(1) == Tally { shade: 36 * 3, exposure: 36 * 7 }
}

test "two pens with the same company fare exactly alike" {
  var pond = Pond([:small_groups, :lone, :small_groups], size, 1)
  for _ in 0..200 { pond.step(under_bough(vec2(30, 30), 16)) }
  expect pond.pens[0] == pond.pens[2] and pond.score(0).shade > 0
}

test "a fish keeps its place in a pen that's stretched" {
  var pond = Pond([:lone], size, 1)
  before = pond.pens[0].fish[5].pose.spot
  pond.resize(vec2(50, 120))
  expect pond.pens[0].fish[5].pose.spot == before * vec2(0.5, 2)
}

test "under drifting shade, small groups do better than lone fish, and a school does best" {
  set_time_limit(3m)
  var pond = Pond([:lone, :small_groups, :school], size, 1), light = clear_sky()
  for step in 0..90 * steps_per_second {
    light.time = F32(step) / steps_per_second
    light.boughs = sky.boughs_at(light.time, size, 1)
    pond.step(light)
  }

  percents =
    List.filled_by(3, k => pond.score(k).shade * 100 / (pond.pens[k].fish.size * pond.steps))
  expect percents[0] + 10 < percents[1] and percents[1] + 10 < percents[2]
}
