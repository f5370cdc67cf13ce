// What the page's tests do as a visitor would: open the pond, touch it and look at it.
import shading { Vec2, direction, floor }
import test_tabs { BrowserTab, TestColor, becomes_true, css, in_row, open_blank_tab, wait }
import ./book { Book }
import ./layout { Layout, ViewCount }
import ./props { PadId, Props }
import ./rules/fish { Tally }
import ./rules/light { pad_count }
import ./setup { Setup, usual_setup }
import ./trails { place_of }
import ./trial { Trial }
import ./world { World }

const frame_rate = 10

// It runs from (0, 0) to (1, 1) across the canvas.
pub type Point = (F64, F64)

// Where the props begin, with the dividers lifted. They're written out, and not taken from
// props.stet, so that a change there is noticed. The pads are in the order that N chooses them.
pub const large_pad = (0.82, 0.7)
pub const pad_beside_large = (0.66, 0.8)
pub const flowered_pad = (0.14, 0.2)
pub const small_pad = (0.87, 0.2)
pub const lens_home = (0.55, 0.3)

// No prop begins near here.
pub const open_water = (0.1, 0.75)

// Where one pen shows a point of the undivided pond, once the dividers are down.
pub fn in_pen(pen: Size, at: Point) -> Point { (across_pens(pen, at.0), at.1) }

pub fn in_stacked_pen(pen: Size, at: Point) -> Point { (at.0, across_pens(pen, at.1)) }

// Each of the two dividers takes a 120th of the canvas.
fn across_pens(pen: Size, part: F64) -> F64 { (F64(pen) + part) * 118 / 360 + F64(pen) / 120 }

// A test's GPU is slow, so nothing is drawn until the test asks to `look`.
pub fn open_pond(width: Int = 900, height: Int = 680) -> BrowserTab {
  tab = open_blank_tab()
  tab.add_gpu()
  tab.resize(width, height)
  tab.set_frame_rate(frame_rate)
  tab.set_gpu_drawing(false)
  tab.visit("/")
  wait(1s / frame_rate)
  tab
}

// The window that the cases of trials begin in. Its pens have the shape of `usual_setup`.
pub fn open_wide_pond() -> BrowserTab { open_pond(width: 1280, height: 800) }

// Draws the next frame.
pub fn look(tab: BrowserTab) {
  tab.set_gpu_drawing(true)
  wait(1s / frame_rate)
  tab.set_gpu_drawing(false)
}

// From the canvas's top left corner.
fn pixel_of(tab: BrowserTab, at: Point) -> (F64, F64) {
  box = tab.bounding_box(css("canvas"))
  (at.0 * box.width, at.1 * box.height)
}

pub fn point_at(tab: BrowserTab, at: Point) {
  (x, y) = pixel_of(tab, at)
  tab.point_at(css("canvas"), x, y)
}

pub fn finger_down(tab: BrowserTab, at: Point, finger: Int = 1) {
  (x, y) = pixel_of(tab, at)
  tab.finger_down(css("canvas"), x, y, finger: finger)
}

pub fn finger_move(tab: BrowserTab, to: Point, finger: Int = 1) {
  (x, y) = pixel_of(tab, to)
  tab.finger_move(css("canvas"), x, y, finger: finger)
}

// A pixel of the wide pond's window, from that window's top left corner.
pub fn in_window(x: F64, y: F64) -> Point { (x / 1280, (y - 48) / 621.875) }

// The point where the undivided pond shows a place.
pub fn point_of(place: Vec2) -> Point { (F64(place.x), F64(place.y)) }

pub fn drag(tab: BrowserTab, from: Point, to: Point) {
  point_at(tab, from)
  tab.pointer_down()
  point_at(tab, to)
  tab.pointer_up()
}

pub fn click(tab: BrowserTab, at: Point) { drag(tab, at, at) }

pub fn double_click(tab: BrowserTab, at: Point) {
  click(tab, at)
  wait(100ms)
  click(tab, at)
}

pub fn press_keys(tab: BrowserTab, keys: Str) {
  for key in keys.words() { tab.press(key) }
}

// This goes by the canvas's own pixels, as the page does, since its box can end in a fraction of
// one. In a pen that's a pixel smaller, the fish soon take other paths.
pub fn layout_of(tab: BrowserTab, view_count: ViewCount) -> Layout {
  Layout(canvas_pixels(tab, "width"), canvas_pixels(tab, "height"), view_count)
}

pub fn canvas_pixels(tab: BrowserTab, side: Str) -> Int {
  tab.attribute(css("canvas"), side)?.to_int() else panic("the canvas has no {side}")
}

// A copy of the page's world, which says where things are. The first `look` is two frames in.
pub fn twin_of(tab: BrowserTab, frames: Int = 2) -> World {
  var world = World([:lone, :small_groups, :school])
  catch_up(edit world, tab, frames)
  world
}

// Runs a twin for the frames that the page has just run. The two then agree to the last bit.
pub fn catch_up(edit twin: World, tab: BrowserTab, frames: Int, view_count: ViewCount = 1) {
  twin.resize(layout_of(tab, view_count).pen_size())
  for _ in 0..frames { twin.advance(1 / F32(frame_rate)) }
}

// The counts that the scoreboard shows for each pen.
pub fn scores_on(tab: BrowserTab) -> List<Tally> {
  tab.texts(css(".counts")).map(text => {
    numbers = text.replace(",", "").words().list().filter_map(word => word.to_int())
    Tally { shade: numbers[0], exposure: numbers[1] }
  })
}

// The steps that a pen of lone fish has been scored for.
pub fn steps_scored(tab: BrowserTab) -> Int {
  score = scores_on(tab)[0]
  (score.shade + score.exposure) / 24
}

// The scores that the usual trial has after this many more steps than its first.
pub fn scores_after(steps: Size) -> List<Tally> {
  var twin = Trial(usual_setup())
  twin.run(steps)
  twin.world.ledger.pens.map(account => account.total)
}

pub fn progress_on(tab: BrowserTab) -> (Text, Text?) {
  (tab.texts(css(".round [role=status]"))[0], tab.value(css("progress")))
}

// With these, a trial is soon over.
pub fn choose_lone_fish(tab: BrowserTab) {
  for pen in 2..=3 { tab.type("Fish in pen {pen}", "Lone fish") }
}

pub fn skip_to_result(tab: BrowserTab) {
  tab.click("Skip to the result")
  expect becomes_true(5s, () => tab.is_visible(css("dialog.notebook")))
}

// Closes the notebook if it's open, presses some keys, and runs a trial to its result, which opens
// the notebook.
pub fn run_trial(tab: BrowserTab, after: Str = "") {
  press_keys(tab, "escape {after} e")
  skip_to_result(tab)
}

// The counts that an entry of the open notebook shows for each pen.
pub fn counts_of_trial(tab: BrowserTab, number: Int) -> List<Tally> {
  cells = tab.texts(in_row("Trial {number}", css("td.shaded, td.exposed")))
  numbers = cells.filter_map(cell => cell.replace(",", "").to_int())
  List.filled_by(3, pen => Tally { shade: numbers[pen * 2], exposure: numbers[pen * 2 + 1] })
}

// The numbers of the open notebook's entries, from the top.
pub fn trials_on(tab: BrowserTab) -> List<Int> {
  expect tab.is_visible(css("dialog.notebook"))
  tab.texts(css("article h3")).filter_map(title => title.strip_prefix("Trial ")?.to_int())
}

// Each pen's shaded count, in the open notebook's newest entry.
pub fn newest_shaded_counts(tab: BrowserTab) -> List<Int> {
  counts_of_trial(tab, trials_on(tab)[0]).map(total => total.shade)
}

// The setup that the newest entry was saved with, to the last bit.
pub fn newest_setup(tab: BrowserTab) -> Setup {
  book = Book.read(tab.stored(:local, "notebook") else "") else panic("nothing was saved")
  book.entries[0].outcome.setup
}

// Reads back what the visitor has arranged with the dividers lifted, by way of a quick trial.
pub fn arranged_setup(tab: BrowserTab) -> Setup {
  choose_lone_fish(tab)
  run_trial(tab, after: "d")
  newest_setup(tab)
}

// Whether the wide pond shows a place within a pixel of a point.
pub fn is_at(place: Vec2, at: Point) -> Bool {
  (F64(place.x) - at.0).abs() * 1280 <= 1 and (F64(place.y) - at.1).abs() * 621.875 <= 1
}

pub fn color_at(tab: BrowserTab, at: Point) -> TestColor {
  (x, y) = pixel_of(tab, at)
  tab.color_at(css("canvas"), x, y)
}

// The color of the floor around a point, whether or not a fish is passing over it. It's the median
// of 25 pixels, which are spread too widely for a few fish to cover most of them.
pub fn floor_at(tab: BrowserTab, at: Point) -> TestColor {
  (x, y) = pixel_of(tab, at)
  colors = List.filled_by(25, k => {
    (right, down) = (F64(k % 5 - 2) * 5, F64(k / 5 - 2) * 5)
    tab.color_at(css("canvas"), x + right, y + down)
  })

  TestColor {
    r: colors.map(color => color.r).sorted()[12],
    g: colors.map(color => color.g).sorted()[12],
    b: colors.map(color => color.b).sorted()[12],
  }
}

// The same, around a spot that's given in the world's units.
pub fn floor_of(tab: BrowserTab, world: World, spot: Vec2) -> TestColor {
  floor_at(tab, point_of(spot / world.pond.pen_size))
}

// The color at a spot that's given in the world's units.
pub fn color_of(tab: BrowserTab, world: World, spot: Vec2) -> TestColor {
  color_at(tab, point_of(spot / world.pond.pen_size))
}

// The color at the same spot in each of the three pens, while the dividers are down.
pub fn colors_in_pens(tab: BrowserTab, layout: Layout, spot: Vec2) -> List<TestColor> {
  // This is the middle of a pixel, since a point on its edge can be rounded into the one before.
  pixel = (spot / layout.pixel_size()).map(floor) + 0.5
  List.filled_by(3, pen => {
    (left, top) = layout.corner(pen)
    tab.color_at(css("canvas"), F64(left) + F64(pixel.x), F64(top) + F64(pixel.y))
  })
}

// The size that a pad is drawn at in one pen, as a percentage of its first width. That's the
// largest at which there's leaf most of the way round, just inside the rim.
pub fn size_shown(tab: BrowserTab, layout: Layout, pen: Size, pad: PadId, place: Vec2) -> Int? {
  ((left, top), size) = (layout.corner(pen), layout.pen_size())
  first_radius = Props().disc(pad, size).radius
  [100, 150, 200, 250].last_where(percent => {
    reach = first_radius * F32(percent) / 100 * 0.9
    ring = List.filled_by(12, k => place * size + direction(F32(k) * 0.5236) * reach)
    pixels = ring
      .filter(spot => 0 < spot.x < size.x and 0 < spot.y < size.y)
      .map(spot => spot / layout.pixel_size())
    leaves = pixels.count(pixel => {
      is_leaf(tab.color_at(css("canvas"), F64(left) + F64(pixel.x), F64(top) + F64(pixel.y)))
    })

    leaves * 2 > pixels.size
  })
}

// The same for all four, at the next frame, if none has been moved.
pub fn sizes_shown(tab: BrowserTab, view_count: ViewCount = 1, pen: Size = 0) -> List<Int> {
  look(tab)
  layout = layout_of(tab, view_count)
  List.filled_by(pad_count, pad => {
    size_shown(tab, layout, pen, pad, Props().place(pad)) else panic("pad {pad} isn't there")
  })
}

// Whether the water at a spot is in plain view, away from the dividers, the pads and the lens.
pub fn is_in_view(world: World, spot: Vec2) -> Bool {
  (light, from_walls) = (world.light(), spot.min(world.pond.pen_size - spot))
  min(from_walls.x, from_walls.y) > 2
    and light.pads.all(pad => (spot - pad.center).length() > pad.radius + 0.5)
    and (spot - light.lens.center).length() > light.lens.radius * 1.5
}

// Whether a spot is away from one pen's fish, their shadows, and this many marks of their trails.
pub fn is_clear_of(world: World, pen: Size, mark_count: Size, spot: Vec2) -> Bool {
  size = world.pond.pen_size
  marks = world.trails[pen].latest(mark_count, world.pond.pens[pen], size)
  world.pond.pens[pen].fish.all(one => (one.pose.spot - spot).length() > 3)
    and marks.all(mark => (place_of(mark) * size - spot).length() > 1.2)
}

pub fn is_sunlit_water(color: TestColor) -> Bool {
  color.g > 140 and color.g > color.r and color.b > 110
}

pub fn is_shade(color: TestColor) -> Bool { color.g < 90 and color.b > color.g > color.r }

pub fn is_beam(color: TestColor) -> Bool { color.r > 215 and color.r > color.b + 40 }

// Sunlit water is greenish too, but has more blue. A leaf's yellowish rim passes.
pub fn is_leaf(color: TestColor) -> Bool { color.g > color.r + 15 and color.g > color.b + 45 }

pub fn is_brass(color: TestColor) -> Bool { color.r > color.g > color.b and color.b < 130 }

pub fn is_orange(color: TestColor) -> Bool { color.r > color.g + 25 and color.r > color.b + 80 }

pub fn is_ice_blue(color: TestColor) -> Bool { color.b > 150 and color.b > color.g > color.r }
