import ./props { Props }

// What a fresh page has at 1280 by 800, unless it's given other fish.
pub fn usual_setup(companies: [Company; 3] = [:lone, :small_groups, :school]) -> Setup {
  shape = Shape { width: 420, height: 622 }
  Setup { companies, places: Props().goals(), has_trees: true, shape }
}

test "a shape has the same size at any scale" (narrow: u8, short: u8) {
  (width, height, scale) = (Int(narrow) + 1, Int(short) + 1, each(2, 3, 7))
  size = Shape { width, height }.trial_pen_size()
  expect Shape { width: width * scale, height: height * scale }.trial_pen_size() == size
  expect (size.x * size.y - 6000).abs() < 1
  expect (size.x / size.y * F32(height) - F32(width)).abs() < 0.01
}
