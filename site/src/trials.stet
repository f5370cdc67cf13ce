// The life of a trial on the page, from its start to its entry in the notebook.
import worker
import ./free_play
import ./notes
import ./screen
import ./setup { Setup }
import ./switches
import ./trial { Trial }

pub var current: Trial? = none
pub live is_running = @current is not none

// Free play takes on the setup at once, since the locked menus and buttons show its choices.
pub fn start(setup: Setup) {
  started = Trial(setup)
  free_play.adopt(started.world)
  @current = started
}

// Moves on by the time that one frame took.
pub fn advance(seconds: F32) {
  edit trial = @current else return
  screen.lay_out_trial(trial.setup.shape)
  if not skip_to_result.running { trial.advance(seconds, switches.pace) }
  finish_if_over()
}

// The work is done on another core, a third of a round at a time so that its progress shows. If no
// worker can be loaded, as on a device that has gone offline, the page does it between its frames.
pub action skip_to_result() {
  skip if running

  while @current is some(before) {
    @current = await worker.run(() => before.after(300)) else break
    finish_if_over()
  }

  while @is_running {
    await sleep(1ms)
    if edit @current is some(trial) { trial.run(10) }
    finish_if_over()
  }
}

pub fn stop() {
  skip_to_result.stop()
  return_to_free_play()
}

fn finish_if_over() {
  outcome = @current?.outcome() else return
  return_to_free_play()
  notes.record(outcome)
}

// It restarts with the trial's fish, props and trees.
fn return_to_free_play() {
  ended = @current.take() else return
  free_play.adopt(ended.world)
  free_play.fit_to_screen()
  free_play.restart()
}
