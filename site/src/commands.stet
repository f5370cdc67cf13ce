// What the buttons and the keys do.
import widgets/shortcuts
import ./session

pub table Command | label: Str    | keys: Str | tip: Str {
  pause           | "Pause"       | "p"       | "Pause the fish"
  fast            | "Fast"        | "f"       | "Run four times as fast"
  restart         | "Restart"     | "r"       | "Release new fish, and start the scores again"
  trees           | "Trees"       | "s"       | "Turn the trees' shade on or off"
  trails          | "Long trails" | "t"       | "Show the last half minute of trails"
  dividers        | "Dividers"    | "d"       | "Lower or lift the dividers"
}

pub fn run(command: Command) {
  match command {
    :pause => session.toggle_pace(:paused)
    :fast => session.toggle_pace(:fast)
    :restart => session.restart()
    :trees => session.toggle_trees()
    :trails => session.toggle_long_exposure()
    :dividers => session.toggle_dividers()
  }
}

pub fn with_keys() -> List<shortcuts.Command<Command>> {
  Command.all.map(command => shortcuts.Command {
    id: command,
    label: command.tip,
    keys: command.keys,
  })
}

var listener = shortcuts.Listener()

pub fn press(key: KeyEvent) {
  if @listener.press(key, with_keys()) is some(command) { run(command) }
}
