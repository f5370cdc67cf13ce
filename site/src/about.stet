// The dialog that explains the pond.
import widgets/dialog
import widgets/shortcuts
import ./commands

pub view About(on.close) {
  <dialog.Dialog aria-label="How it works" on.close={on.close()}>
    <div class="about">
      <h2 tabindex="-1" autofocus>"No fish knows where the shade is"</h2>
      <p>
        "Each one feels only how bright its own spot is. It swims fast in the sun and slowly in shade, and it stays near its companions. The light never turns it."
      </p>
      <p>
        "But when one flank of a school slows down, the rest turn back for it, and the whole school swings toward cover. Watch for the moment when a school is half blue and half orange."
      </p>
      <p>
        "The pond has three sets of fish, and a fish heeds only its own group. All of them get exactly the same light, and each adds one count at every step, to shade or to exposure."
      </p>
      <h3>"Things to try"</h3>
      <ul>
        <li>"Bring the lens down on a resting school."</li>
        <li>"Lower the dividers, turn on long trails, and run it fast."</li>
        <li>
          "Turn the trees off. Does a small group or a great school fit better under a lily pad?"
        </li>
        <li>
          "Double-click or double-tap a pad to grow it, or choose it with N and press G. It has four sizes. How large a pad does the school need?"
        </li>
        <li>"Gather the pads into one raft, and see who settles under it."</li>
        <li>
          "Run a trial with the trees off, and another with the pads in a raft. Every trial has the same five rounds, so you can compare the two in the notebook."
        </li>
      </ul>
      <details>
        <summary>"Keys"</summary>
        <shortcuts.Sheet commands={commands.with_keys()}/>
      </details>
      <button class="primary" on.click={on.close()}>"Back to the pond"</button>
    </div>
  </dialog.Dialog>
}
