// The canvas, and how the pens are laid out on it.
import browser
import graphics { Extent }
import ./layout { Layout }
import ./setup { Shape, pen_count }

pub var canvas: HTMLCanvasElement? = none

// This is what the viewer sees. It only catches up with the window and the dividers at a frame.
pub var layout = Layout(1600, 900, 1)

pub fn mount(element: HTMLCanvasElement) { @canvas = element }

// The layout that free play would have in the window as it is now.
pub fn free_layout(is_divided: Bool) -> Layout {
  (width, height) = measure()
  Layout(width, height, if is_divided { pen_count } else { 1 })
}

pub fn lay_out_free_play(is_divided: Bool) { @layout = free_layout(is_divided) }

pub fn lay_out_trial(shape: Shape) {
  (width, height) = measure()
  @layout = Layout.keeping(shape, width, height)
}

// Gives the canvas the pixels that its box needs, and returns its width and height.
fn measure() -> (Extent, Extent) {
  element = @canvas else panic("the pond has no canvas")
  graphics.resize_to_display(element, most_pixels: 3_000_000)
  (element.width.clamp(1, 16384), element.height.clamp(1, 16384))
}
