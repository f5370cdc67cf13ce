// What the buttons and the keys do.
import widgets/shortcuts
import ./free_play
import ./hands
import ./notes
import ./screen
import ./setup { Setup }
import ./switches
import ./trials

pub table Command | label: Str    | keys: Str | tip: Str {
  pause           | "Pause"       | "p"       | "Pause the fish"
  fast            | "Fast"        | "f"       | "Run four times as fast"
  restart         | "Restart"     | "r"       | "Release new fish, and start the scores again"
  trees           | "Trees"       | "s"       | "Turn the trees' shade on or off"
  trails          | "Long trails" | "t"       | "Show the last half minute of trails"
  dividers        | "Dividers"    | "d"       | "Lower or lift the dividers"
  trial           | "Run a trial" | "e"       | "Run a trial of five rounds, with the pond as it is"
  notebook        | "Notebook"    | "b"       | "Open the notebook of trials"
  about           | "About"       | "?"       | "Explain how it works"
  next            | "Next"        | "n"       | "Choose the next pad or the lens"
  grow            | "Grow"        | "g"       | "Grow the chosen pad to its next size"
  left            | "Left"        | "left"    | "Move it left"
  right           | "Right"       | "right"   | "Move it right"
  up              | "Up"          | "up"      | "Move it up"
  down            | "Down"        | "down"    | "Move it down"
}

pub var shows_about = false
var listener = shortcuts.Listener()

pub fn close_about() { @shows_about = false }

// A trial locks all that could change its setup.
pub fn is_locked(command: Command) -> Bool {
  trials.is_running and command is not :pause | :fast | :trails | :notebook | :about
}

pub fn run(command: Command) {
  if is_locked(command) { return }
  match command {
    :pause => switches.toggle_pace(:paused)
    :fast => switches.toggle_pace(:fast)
    :restart => free_play.restart()
    :trees => free_play.toggle_trees()
    :trails => switches.toggle_long_exposure()
    :dividers => switches.toggle_dividers()
    :trial => run_trial()
    :notebook => notes.open()
    :about => @shows_about = true
    :next => hands.choose_next()
    :grow => hands.grow_chosen()
    :left => hands.nudge(:left)
    :right => hands.nudge(:right)
    :up => hands.nudge(:up)
    :down => hands.nudge(:down)
  }
}

// A trial has the dividers down, which changes the pens' shape. If that would part pads that the
// viewer has gathered, this only lowers them, so that the pads can be arranged again.
fn run_trial() {
  (lifted, lowered) = (screen.free_layout(is_divided: false), screen.free_layout(is_divided: true))
  if not switches.is_divided
      and free_play.world.props.would_part(lifted.pen_size(), lowered.pen_size()) {
    switches.lower_dividers_and_warn()
  } else {
    run_trial_of(free_play.world.setup(lowered.pen_shape()))
  }
}

// The notebook's Run again comes straight here.
pub fn run_trial_of(setup: Setup) {
  notes.close()
  close_about()
  hands.release_all()
  switches.lower_dividers()
  trials.start(setup)
}

pub fn with_keys() -> List<shortcuts.Command<Command>> {
  Command.all.map(command => shortcuts.Command {
    id: command,
    label: command.tip,
    keys: command.keys,
  })
}

pub fn press(key: KeyEvent) {
  // Holding a key down keeps a prop moving, and does anything else just once.
  claim before run(command) { not key.repeat or command is :left | :right | :up | :down }

  // The page's only fields are the pens' menus.
  found = if key.in_text_field { press_in_menu(key) } else { @listener.press(key, with_keys()) }
  pressed = found else return
  if not key.repeat or pressed is :left | :right | :up | :down { run(pressed) }
}

// Finds the command for a key that's pressed in a pen's closed menu. No key gets here from one
// that's open. The menu keeps the arrows until N takes them back, and the page has its other keys.
fn press_in_menu(key: KeyEvent) -> Command? {
  if key.key.starts_with("Arrow") { return none }

  // With Shift a key runs no command, but the menu would still take it for a name's first letter.
  if Command.all.any(command => shortcuts.keys_of(key) == "shift+{command.keys}") {
    key.prevent_default()
  }

  // The listener ignores letters in a field, where someone may be typing. It counts a menu as one,
  // so it's told that this key is outside any. It then keeps a command's key from the menu too.
  pressed = try @listener.press(KeyEvent { ..key, in_text_field: false }, with_keys())
  if pressed == :next { hands.focus_pond() }
  pressed
}
