import ./fish { steps_per_second }
import ./light { Disc, clear_sky, under_bough }

const size = vec2(100, 60)

fn run(edit pen: Pen, light: Light, seconds: Int) {
  for step in 0..seconds * steps_per_second { pen.step(light, size, step) }
}

fn center_of(group: [Fish]) -> Vec2 {
  var sum = Vec2.zero()
  for one in group { sum += one.pose.spot }
  sum / F32(group.size)
}

// A fish may stray for a moment, but no group may break up.
test "companions stay together" {
  company = each(Company.small_groups, Company.shoals, Company.school)
  close = 4 + sqrt(F32(company.group_size))
  var distances = List<F32>()
  for seed in 1..=10 {
    var pen = Pen(company, size, seed)
    run(edit pen, clear_sky(), 10)
    for group in pen.fish.chunks(company.group_size) {
      center = center_of(group)
      for one in group { distances.push((one.pose.spot - center).length()) }
    }
  }

  expect distances.count(distance => distance < close) * 100 >= distances.size * 95
  expect distances.all(distance => distance < close * 2)
}

test "a lone fish takes no notice of the others" {
  var pen = Pen(:lone, size, 1), mixed_up = Pen(:lone, size, 2)
  mixed_up.fish[0] = pen.fish[0]
  run(edit pen, clear_sky(), 10)
  run(edit mixed_up, clear_sky(), 10)
  expect pen.fish[0] == mixed_up.fish[0]
}

test "a group heeds all of its own fish, and no others" {
  (company, size_of_group) = each((Company.small_groups, 4), (Company.shoals, 25))
  expect company.group_size == size_of_group
  moved = each(0, size_of_group - 1, size_of_group, company.fish_count() - 1)

  // All the groups start in one place, so every fish could see the one that's moved.
  var pen = Pen(company, size, 1)
  for k in 0..pen.fish.size { pen.fish[k].pose.spot = size / 2 + direction(F32(k)) * 3 }
  var disturbed = copy pen
  disturbed.fish[moved].pose.spot = size / 2
  run(edit pen, clear_sky(), 2)
  run(edit disturbed, clear_sky(), 2)
  for k, one in pen.fish {
    expect (one != disturbed.fish[k]) == (k / size_of_group == moved / size_of_group)
  }
}

test "a school with one flank in shade swings toward it" {
  side: F32 = each(-1, 1)
  var pen = Pen(:school, size, 1)
  shift = vec2(20, 30) - center_of(pen.fish)
  for edit one in pen.fish {
    one.pose = Pose { spot: one.pose.spot + shift, heading: vec2(1, 0) }
  }

  run(edit pen, under_bough(vec2(35, 30 + side * 19), 14), 4)
  expect (center_of(pen.fish).y - 30) * side > 5
}

test "far from any wall, a lone fish takes the same turns in any light" {
  lake = vec2(10_000, 10_000)
  var pen = Pen(:lone, lake, 1), in_plain_sun = Pen(:lone, lake, 1), felt = Set<Int>()
  for step in 0..600 {
    // The lens's beam spreads over a lake that's all in shade.
    var light = under_bough(lake / 2, 100_000)
    light.lens = Disc { center: lake / 2, radius: 1 + F32(step) * 15 }
    pen.step(light, lake, step)
    in_plain_sun.step(clear_sky(), lake, step)
    for k, one in pen.fish {
      expect one.pose.heading == in_plain_sun.fish[k].pose.heading
      _ = felt.add(one.brightness)
    }
  }

  expect every brightness in 4..=100 { felt.has(brightness) }
}
