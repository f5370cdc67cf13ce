// A trial that's under way. Its world is its own, and nothing but a step can change it.
import ./outcome { Outcome, Round, round_count, steps_per_round }
import ./pacing { Pace, Pacer }
import ./setup { Setup, pen_count }
import ./world { World }

// `world` has the round that's being run, and `earlier` the counts of those before it.
pub type Trial {
  pub readonly setup: Setup,
  pub readonly world: World,
  earlier: List<Round> = [],
  pacer: Pacer = Pacer(),
}
  claim @earlier.size < round_count and 1 <= @world.pond.steps <= steps_per_round
  claim @world.pond.pens.size == pen_count
  claim every number, pen in @world.pond.pens { pen.company == @setup.companies[number] }
  claim @world.props.pad_sizes == @setup.pad_sizes
  claim every round in @earlier { round.is_whole(@setup) }
  // Whatever frames and skips brought it here, it's just where its setup alone would have put it.
  claim identical(some(@world), world_at(@setup, @earlier.size, @world.pond.steps))
  claim every k, round in @earlier { has_counts_of(round, world_at(@setup, k, 900)) }

// The world after this many steps of a round. Nothing but the setup goes into it.
spec fn world_at(setup: Setup, round: Size, steps: Int) -> World? {
  if steps <= 1 { released(setup, round) } else { stepped(try world_at(setup, round, steps - 1)) }
}

// These two are for claims. Their results are optional so that a proof can read a panic as none.
fn released(setup: Setup, round: Size) -> World? { start_of_round(setup, round) }

fn stepped(take world: World) -> World? {
  world.step()
  world
}

spec fn has_counts_of(round: Round, last: World?) -> Bool {
  world = last else return false
  round.floor == world.ledger.floor
    and world.ledger.pens.size == pen_count
    and every pen in 0..pen_count { round.pens[pen] == world.ledger.pens[pen].total }
}

pub fn Trial.new(setup: Setup) -> Trial {
  claim identical(result.setup, setup)

  Trial { setup, world: start_of_round(setup, 0) }
}

// A world's age picks both its release and the trees' drift, so each round has its own.
fn start_of_round(setup: Setup, round: Size) -> World {
  World.from_setup(setup, round * steps_per_round)
}

// Moves on by the time that one frame took.
pub fn Trial.advance(edit self, seconds: F32, pace: Pace) {
  claim identical(@setup, old @setup)

  steps = @pacer.steps_for(seconds, pace)
  @run(steps)
}

// Takes this many steps, or as many as are left.
pub fn Trial.run(edit self, steps: Size) {
  claim identical(@setup, old @setup)
  claim @steps_taken() == min(old @steps_taken() + steps, 4500)

  for _ in 0..steps { @step() }
}

// The same, for a worker, which has to return a copy.
pub fn Trial.after(take self, steps: Size) -> Trial {
  @run(steps)
  self
}

// A round takes its first step as its fish are released.
fn Trial.step(edit self) {
  if @world.pond.steps < steps_per_round {
    @world.step()
  } else if @round_number() < round_count {
    @earlier.push(counts_of(@world, @setup))
    @world = start_of_round(@setup, @earlier.size)
  }
}

fn counts_of(world: World, setup: Setup) -> Round {
  proved require world.pond.steps == steps_per_round and world.pond.pens.size == pen_count
  proved require every number, pen in world.pond.pens { pen.company == setup.companies[number] }
  claim result.is_whole(setup)

  pens = world.ledger.pens
  Round { pens: [pens[0].total, pens[1].total, pens[2].total], floor: world.ledger.floor }
}

// It counts from 1.
pub fn Trial.round_number(self) -> Int { @earlier.size + 1 }

pub fn Trial.steps_taken(self) -> Int { @earlier.size * steps_per_round + @world.pond.steps }

pub fn Trial.lag(self) -> F32 { @pacer.lag() }

// It's none until the last step has been taken.
pub fn Trial.outcome(self) -> Outcome? {
  claim (result is none) == (@steps_taken() < 4500)
  claim if result is some(found) { identical(found.setup, @setup) }

  // The same setup always gives the same counts.
  claim if result is some(found) {
    every k, round in found.rounds { has_counts_of(round, world_at(@setup, k, 900)) }
  }

  if @steps_taken() < round_count * steps_per_round { return none }
  Outcome(@setup, @earlier + [counts_of(@world, @setup)])
}
