import graphics { Extent }
import shading { Vec2 }
import ./layout { Layout, ViewCount }
import ./ledger { percent_in_shade }
import ./props { PadId, PropId }
import ./rules/fish { Fish, Tally }
import ./rules/light { Disc }

test "the fish take 30 steps a second at any frame rate, but only a few after a long gap" {
  var world = World([:lone])
  frames = each(16, 64, 128)
  for _ in 0..frames { world.advance(1 / F32(frames)) }
  expect world.pond.steps == 1 + 30

  world.advance(3600)
  expect world.pond.steps == 1 + 30 + 4
}

test "a paused world lets its props move, and counts nothing" {
  var world = World([:lone])
  world.props.send(props.lens, vec2(0.25, 0.5))
  world.advance(10, pace: :paused)
  expect world.pond.steps == 1 and world.light().lens.center == vec2(25, 30)
}

// Moves a prop while the fish are paused, and then lets them take one step.
fn move_and_step(edit world: World, prop: PropId, spot: Vec2) {
  world.props.send(prop, spot / world.pond.pen_size)
  world.advance(10, pace: :paused)
  world.advance(1.1 / steps_per_second)
}

// The number of the first fish in a pen that passes a test.
fn fish_where(world: World, pen: Size, test_fish: fn(Fish) -> Bool) -> Size {
  world.pond.pens[pen].fish.find_where(test_fish) else panic("no such fish")
}

test "a pad that's dragged over a fish shelters it, until it's dragged away" {
  var world = World([:lone, :small_groups, :school])
  (pad, pen) = (each(0..pad_count), each(0..3))
  world.has_trees = false
  k = fish_where(world, pen, one => one.brightness == 75 and one.pose.spot.y > 5)

  move_and_step(edit world, pad, world.pond.pens[pen].fish[k].pose.spot - light.slant)
  expect world.pond.pens[pen].fish[k].tally == Tally { shade: 1, exposure: 1 }
  move_and_step(edit world, pad, world.pond.pen_size)
  expect world.pond.pens[pen].fish[k].tally == Tally { shade: 1, exposure: 2 }
}

test "a pad that grows over a fish shelters it, until it's small again" {
  var world = World([:lone, :small_groups, :school])
  (pad, pen) = (each(0..pad_count), each(0..3))
  world.has_trees = false
  k = fish_where(world, pen, one => one.brightness == 75 and one.pose.spot.y > 15)
  reach = vec2(0, world.light().pads[pad].radius * 1.8)
  spot = world.pond.pens[pen].fish[k].pose.spot - light.slant - reach

  for _ in 0..3 { world.props.grow(pad) }
  move_and_step(edit world, pad, spot)
  expect world.pond.pens[pen].fish[k].tally == Tally { shade: 1, exposure: 1 }
  world.props.grow(pad)
  world.step()
  expect world.pond.pens[pen].fish[k].tally == Tally { shade: 1, exposure: 2 }
}

test "the lens exposes a fish that's under the trees" {
  var world = World([:lone, :small_groups, :school])
  pen = each(0..3)
  k = fish_where(world, pen, one => {
    one.brightness < 20
      and world.light().above_pads(one.pose.spot) == world.light().at(one.pose.spot)
  })

  move_and_step(edit world, props.lens, world.pond.pens[pen].fish[k].pose.spot)
  expect world.pond.pens[pen].fish[k].brightness == 100
}

pub type Act =
  | drag(PropId, u8, u8)
  | grow(PadId)
  | toggle_trees
  | resize(is_tall: Bool)
  | restart
  | frame(Pace, u8)

test "whatever the viewer does, the fish only ever step in the light as it's arranged" (
  acts: List<Act>,
) {
  companies = [Company.lone, :small_groups]
  var world = World(companies), model = copy world.pond, growths = [0, 0, 0, 0]
  for act in acts {
    match act {
      :drag(prop, x, y) => world.props.send(prop, vec2(F32(x), F32(y)) / 255)
      :grow(pad) => {
        world.props.grow(pad)
        growths[pad] += 1
      }
      :toggle_trees => world.has_trees = not world.has_trees
      :resize(is_tall) => {
        size = if is_tall { vec2(60, 100) } else { vec2(100, 60) }
        world.resize(size)
        model.resize(size)
      }
      :restart => {
        world.restart(companies)
        model = Pond(companies, model.pen_size, world.age)
        model.step(arranged_light(world, growths, world.age - 1))
      }
      :frame(pace, milliseconds) => {
        first = world.age
        world.advance(F32(milliseconds) / 1000, pace)
        for age in first..world.age { model.step(arranged_light(world, growths, age)) }
      }
    }

    expect world.pond == model and world.light() == arranged_light(world, growths, world.age)
  }
}

// The light at a step, worked out apart from `World.light`. `growths` says how many times each pad
// has been grown.
fn arranged_light(world: World, growths: [Int], age: Int) -> Light {
  (size, time) = (world.pond.pen_size, F32(age) / 30)
  var radii: [F32; 5] = [5.6, 3.8, 4.6, 3.2, 8]
  scales: [F32; 4] = [1, 1.5, 2, 2.5]
  for pad, count in growths { radii[pad] *= scales[count % 4] }
  discs = List.filled_by(5, k => Disc { center: world.props.place(k) * size, radius: radii[k] })
  Light {
    boughs: sky.boughs_at(time, size, world.leafiness),
    pads: [discs[0], discs[1], discs[2], discs[3]],
    lens: discs[4],
    time,
  }
}

test "each pen's trails are where its own fish have been, and how bright it was there" {
  var world = World([:lone, :small_groups, :school]), history = List<Pond>()
  for _ in 0..5 {
    for _ in 0..3 {
      world.step()
      if world.pond.steps % 3 == 0 { history.push(world.pond) }
    }
  }

  history.push(world.pond)
  size = world.pond.pen_size
  for number, pen in world.pond.pens {
    rows = world.trails[number].latest(100, pen, size).chunks(24).map(row => row.list())
    expect rows.size == history.size
    for k in 0..24 {
      // One fish has left the whole of each trail.
      expect any fish in 0..pen.fish.size {
        every moment, pond in history {
          (mark, one) = (rows[moment][k], pond.pens[number].fish[fish])
          (trails.place_of(mark) * size - one.pose.spot).length() < 0.02
            and trails.brightness_of(mark) == F32(one.brightness)
        }
      }
    }
  }
}

test "a restart releases other fish under the same light" {
  var world = World([:lone])
  first_fish = world.pond.pens[0].fish[0].pose.spot
  for _ in 0..100 { world.advance(0.1) }
  bough = world.light().boughs[0].center
  world.restart([:lone])
  expect world.pond.steps == 1 and (world.light().boughs[0].center - bough).length() < 0.1
  expect (world.pond.pens[0].fish[0].pose.spot - first_fish).length() > 1
  expect world.trails == [Trails()] and world.ledger == Ledger(1)
}

test "left to itself, more company means more shade, in a wide pen or a tall one" {
  set_time_limit(8m)
  var world = World([:lone, :small_groups, :school])
  world.resize(each(vec2(110, 54), vec2(64, 94)))
  for _ in 0..260 * steps_per_second { world.step() }

  floor = percent_in_shade(world.ledger.floor) else 0
  scores = world.ledger.pens.map(account => percent_in_shade(account.total) else 0)
  expect floor + 5 < scores[0] and scores[0] + 5 < scores[1] and scores[1] + 5 < scores[2]
}

test "with the trees off, a pad at 250% is large enough for the school, and one at 100% isn't" {
  set_time_limit(8m)
  var world = World([:school])
  world.resize(Layout(1280, 622, 3).pen_size())
  world.has_trees = false
  is_grown = each(true, false)
  if is_grown {
    for _ in 0..3 { world.props.grow(0) }
  }

  for _ in 0..60 { world.advance(1 / 30.0) }
  world.restart([:school])
  for _ in 0..120 * steps_per_second { world.step() }

  floor = percent_in_shade(world.ledger.floor) else 0
  school = percent_in_shade(world.ledger.pens[0].total) else 0
  expect if is_grown { floor == 12 and school > 55 } else { floor == 4 and school < 35 }
}

// Each run lasts for two of the boughs' cycles. One run says little, least of all for the school.
test "the shares of shade are those that README.md gives, on average over eight runs" {
  set_time_limit(15m)
  companies = [Company.lone, :small_groups, :shoals, :school]
  var world = World(companies), sums = [0, 0, 0, 0]
  for size in [vec2(120, 50), vec2(100, 60), vec2(77, 78), vec2(60, 100)] {
    world.resize(size)
    for _ in 0..2 {
      world.restart(companies)
      for _ in 0..260 * steps_per_second { world.step() }
      expect 22 <= (percent_in_shade(world.ledger.floor) else 0) <= 28
      for pen, account in world.ledger.pens { sums[pen] += percent_in_shade(account.total) else 0 }
    }
  }

  for pen, figure in [45, 60, 75, 75] { expect (F64(sums[pen]) / 8 - F64(figure)).abs() <= 5 }
}

test "the pond runs and keeps its scores in a window of any shape" (
  width: Extent,
  height: Extent,
  view_count: ViewCount,
) {
  var world = World([:small_groups, :shoals])
  world.resize(Layout(width, height, view_count).pen_size())
  for _ in 0..14 { world.step() }
  for number, pen in world.pond.pens {
    expect pen.fish.all(one => (one.pose.heading.length() - 1).abs() < 0.001)
    expect world.ledger.pens[number].total == world.pond.score(number)
  }
}
