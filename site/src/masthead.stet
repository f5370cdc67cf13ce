// The page's title and the button that starts a trial. A trial's controls take their place, so that
// they neither cover the pond nor shrink it.
import icons { Icon }
import ./commands { Command }
import ./outcome { round_count, steps_per_round }
import ./toolbar { Tool }
import ./trials

pub view Masthead() {
  <div class="masthead">
    <h1 class.sr-only={trials.is_running}>"The School Finds the Shade"</h1>
    if trials.current is some(trial) {
      <TrialControls round={trial.round_number()} steps={trial.world.pond.steps}/>
    } else {
      <button
        data-tip={Command.trial.tip}
        data-tip-keys={Command.trial.keys}
        on.click={commands.run(:trial)}
      >
        <Icon name={icons.flask_conical}/>
        {Command.trial.label}
      </button>
    }
    <Tool command={:notebook}><Icon name={icons.notebook_text}/></Tool>
  </div>
}

// The round is shown where the trial's button was, so that a double click doesn't stop it.
view TrialControls(round: Int, steps: Int) {
  <button on.click={trials.stop()}><Icon name={icons.square}/>"Stop"</button>
  <button disabled={trials.skip_to_result.running} on.click={trials.skip_to_result()}>
    <Icon name={icons.skip_forward}/>
    "Skip to the result"
  </button>
  <div class="round" tabindex="-1" autofocus>
    <p role="status">"Round {round} of {round_count}"</p>
    <p class="lock"><Icon name={icons.lock}/><span>"Setup locked"</span></p>
    <progress aria-label="This round's progress" max={steps_per_round} value={steps}></progress>
  </div>
}
