// The switches that apply to free play and a trial alike.
import ./pacing { Pace }

// `parted_pads` is down too. They came down in place of a trial, and the page says why.
type Dividers = up | down | parted_pads

pub var pace: Pace = if Window.matches_media("(prefers-reduced-motion: reduce)") {
  :paused
} else {
  :normal
}

pub var is_long_exposure = false

var dividers = Dividers.up
pub live is_divided = @dividers != :up
pub live has_parted_pads = @dividers == :parted_pads

pub fn toggle_pace(wanted: Pace) {
  @pace = if @pace == wanted { :normal } else { wanted }
}

pub fn toggle_long_exposure() { @is_long_exposure = not @is_long_exposure }

pub fn toggle_dividers() {
  @dividers = if @dividers == :up { :down } else { :up }
}

pub fn lower_dividers() { @dividers = :down }

pub fn lower_dividers_and_warn() { @dividers = :parted_pads }

pub fn end_warning() {
  if @dividers == :parted_pads { @dividers = :down }
}
