import ./ledger { percent_in_shade }

test "the fish take 30 steps a second at any frame rate, but only a few after a long gap" {
  var world = World([:lone])
  frames = each(16, 64, 128)
  for _ in 0..frames { world.advance(1 / F32(frames)) }
  expect world.pond.steps == 1 + 30

  world.advance(3600)
  expect world.pond.steps == 1 + 30 + 4
}

test "a paused world lets its props move, and counts nothing" {
  var world = World([:lone])
  world.props.send(props.lens, vec2(0.25, 0.5))
  world.advance(10, pace: :paused)
  expect world.pond.steps == 1 and world.light().lens.center == vec2(25, 30)
}

test "a restart releases other fish under the same light" {
  var world = World([:lone])
  first_fish = world.pond.pens[0].fish[0].pose.spot
  for _ in 0..100 { world.advance(0.1) }
  bough = world.light().boughs[0].center
  world.restart([:lone])
  expect world.pond.steps == 1 and (world.light().boughs[0].center - bough).length() < 0.1
  expect (world.pond.pens[0].fish[0].pose.spot - first_fish).length() > 1
}

test "left to itself, more company means more shade, in a wide pen or a tall one" {
  set_time_limit(8m)
  var world = World([:lone, :small_groups, :school])
  world.resize(each(vec2(110, 54), vec2(64, 94)))
  for _ in 0..260 * steps_per_second { world.step() }

  floor = percent_in_shade(world.ledger.floor) else 0
  scores = world.ledger.pens.map(account => percent_in_shade(account.total) else 0)
  expect floor + 5 < scores[0] and scores[0] + 5 < scores[1] and scores[1] + 5 < scores[2]
}
