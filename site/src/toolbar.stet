// The buttons along the top of the page.
import icons { Icon }
import ./session

pub view Toolbar() {
  <div class="toolbar">
    <button
      class="ghost"
      aria-pressed={session.is_long_exposure}
      on.click={session.toggle_long_exposure()}
    >
      <Icon name={icons.route}/>"Long trails"
    </button>
    <button class="primary" on.click={session.toggle_dividers()}>
      <Icon name={icons.columns_3}/>
      if session.is_divided { "Lift the dividers" } else { "Lower the dividers" }
    </button>
  </div>
}
