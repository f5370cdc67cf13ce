import test_tabs { BrowserTab, TestColor, css, open_blank_tab, open_tab, wait }

with test_tabs

fn open_pond() -> BrowserTab {
  tab = open_blank_tab()
  tab.add_gpu()
  tab.resize(800, 500)
  tab.visit("/")
  wait(50ms)
  tab
}

// x and y run from 0.0 to 1.0 across the canvas.
fn color_at(tab: BrowserTab, x: F64, y: F64) -> TestColor {
  box = tab.bounding_box(css("canvas"))
  tab.color_at(css("canvas"), x * box.width, y * box.height)
}

fn is_sunlit_water(color: TestColor) -> Bool {
  color.g > 140 and color.g > color.r and color.b > 110
}

fn is_shade(color: TestColor) -> Bool { color.g < 90 and color.b > color.g > color.r }
fn is_beam(color: TestColor) -> Bool { color.r > 215 and color.r > color.b + 40 }

test "the floor shows open sun, a bough's shadow and the lens's beam" {
  tab = open_pond()
  expect is_sunlit_water(color_at(tab, 0.7, 0.55))
  expect is_shade(color_at(tab, 0.24, 0.5))
  expect is_beam(color_at(tab, 0.55, 0.3))
}

test "a browser with no GPU is told what's missing" {
  expect open_tab("/").is_visible("This page needs WebGPU.")
}
