import ../rules/pen { Company }
import ../world { Act }

test "whatever the viewer does, a fish is orange in the sun and blue in the shade" (
  acts: List<Act>,
) {
  companies = [Company.lone, :small_groups]
  var world = World(companies)
  for act in acts {
    match act {
      :drag(prop, x, y) => world.props.send(prop, vec2(F32(x), F32(y)) / 255)
      :grow(pad) => world.props.grow(pad)
      :toggle_trees => world.has_trees = not world.has_trees
      :resize(is_tall) => world.resize(if is_tall { vec2(60, 100) } else { vec2(100, 60) })
      :restart => world.restart(companies)
      :frame(pace, milliseconds) => world.advance(F32(milliseconds) / 1000, pace)
    }

    // Between these two levels, a fish is changing color.
    for minnow in [0, 1].flat_map(pen => of_pen(world, pen, world.lag())) {
      level = world.light().at(minnow.center)
      if level < 0.25 { expect minnow.warmth == 0 }
      if level > 0.51 { expect minnow.warmth == 1 }
    }
  }
}
