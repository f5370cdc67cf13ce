// The buttons along the top of the page.
import icons { Icon }
import ./commands { Command }
import ./free_play
import ./switches

pub view Toolbar() {
  <div class="toolbar">
    <Tool command={:pause} is_on={switches.pace == :paused}><Icon name={icons.pause}/></Tool>
    <Tool command={:fast} is_on={switches.pace == :fast}><Icon name={icons.fast_forward}/></Tool>
    <Tool command={:restart}><Icon name={icons.rotate_ccw}/></Tool>
    <Tool command={:trees} is_on={free_play.world.has_trees}><Icon name={icons.trees}/></Tool>
    <Tool command={:trails} is_on={switches.is_long_exposure}><Icon name={icons.route}/></Tool>
    <Tool command={:about}><Icon name={icons.info}/></Tool>
    <button
      class="primary"
      disabled={commands.is_locked(:dividers)}
      on.click={commands.run(:dividers)}
    >
      <Icon name={icons.columns_3}/>
      if switches.is_divided { "Lift the dividers" } else { "Lower the dividers" }
    </button>
  </div>
}

// A narrow window shows only the icon.
pub view Tool(command: Command, is_on: Bool? = none, children: view()) {
  <button
    class="ghost"
    aria-label={command.label}
    aria-pressed={is_on}
    disabled={commands.is_locked(command)}
    data-tip={command.tip}
    data-tip-keys={command.keys}
    on.click={commands.run(command)}
  >
    children()
    <span class="words">{command.label}</span>
  </button>
}
