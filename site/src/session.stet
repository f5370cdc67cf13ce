// Chooses between a trial and free play. While there's a trial, it's run and shown in free play's
// place.
import ./free_play
import ./trials
import ./world { World }

// The world changes at every frame, and this only twice a second.
pub live ledger = with_shown((world, _) => world.ledger)

// Moves on by the time that one frame took. That can end a trial.
pub fn advance(seconds: F32) {
  if trials.is_running { trials.advance(seconds) } else { free_play.advance(seconds) }
}

// Lends `look` the world that's shown, and its lag. Returning a world would copy it at each frame.
pub fn with_shown<T: Owned>(look: fn(World, F32) -> T) -> T {
  if trials.current is some(trial) {
    look(trial.world, trial.lag())
  } else {
    look(free_play.world, free_play.world.lag())
  }
}
