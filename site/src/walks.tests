import ./props { Props }
import ./setup { Shape }

// A prop and its walk, as the page keeps them.
data Walker { props: Props = Props(), walk: Walk? = none }

// Returns false if the prop met a wall.
fn Walker.press(edit self, arrow: Arrow, pen_size: Vec2) -> Bool {
  walk = step(@walk, @props.goal(0), pen_size, arrow)
  @walk = walk
  @props.send(0, walk.end())
  @props.goal(0) == walk.end()
}

type Move = press(Arrow) | drag(u8, u8) | reshape(is_tall: Bool)

test "whatever came before, a press moves a prop three units, and its opposite undoes it exactly" (
  moves: List<Move>,
) {
  var walker = Walker {}, size = vec2(100, 60)
  for move in moves {
    match move {
      :drag(x, y) => walker.props.send(0, vec2(F32(x), F32(y)) / 255)
      :reshape(is_tall) =>
        size = Shape { width: if is_tall { 420 } else { 1280 }, height: 622 }.trial_pen_size()
      :press(arrow) => {
        (way, opposite) = match arrow {
          :left => (vec2(-3, 0), Arrow.right)
          :right => (vec2(3, 0), Arrow.left)
          :up => (vec2(0, -3), Arrow.down)
          :down => (vec2(0, 3), Arrow.up)
        }

        before = walker.props.goal(0)
        is_clear = walker.press(arrow, size)
        expected = (before * size + way).max(Vec2.zero()).min(size)
        expect (walker.props.goal(0) * size - expected).length() < 0.001

        var undone = copy walker
        if is_clear {
          expect undone.press(opposite, size) and undone.props.goal(0) == before
        }
      }
    }
  }
}
