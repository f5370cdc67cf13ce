import shading { vec2 }
import ./ledger { Ledger, percent_in_shade }
import ./rules/fish { Tally }
import ./rules/light { Disc, Light }
import ./rules/pond { Pond }
import ./rules/sky
import ./setup { Shape, usual_setup }
import ./trails { Trails }

pub fn outcome_for(setup: Setup) -> Outcome {
  var trial = Trial(setup)
  trial.run(4500)
  trial.outcome() else panic("it didn't finish")
}

pub fn totals_for(setup: Setup) -> List<Tally> {
  found = outcome_for(setup)
  [0, 1, 2].map(pen => found.total(pen))
}

// These fish are quick to run.
fn small_setup() -> Setup { usual_setup(companies: [:lone, :small_groups, :lone]) }

test "the shares rise from the floor to the school, and a pen's rounds differ" {
  set_time_limit(4m)
  found = outcome_for(usual_setup())
  totals = [0, 1, 2].map(pen => found.total(pen))
  expect totals.map(total => total.shade + total.exposure) == [108_000, 162_000, 2_250_000]

  shares = [found.floor(), totals[0], totals[1], totals[2]].filter_map(percent_in_shade)
  expect every k in 1..4 { shares[k - 1] + 5 < shares[k] }
  for pen in 0..3 {
    expect Set.of(found.rounds.map(round => round.pens[pen].shade)).size == 5
  }
}

// Visitors have such counts in their notebooks, and Run again has to give them the same ones.
test "with no pad grown, a trial has the counts that it had before pads could grow" {
  set_time_limit(4m)
  expect totals_for(usual_setup()).map(total => total.shade) == [46_364, 88_861, 1_702_453]
}

test "pens with the same fish have the same counts, and win nothing" {
  set_time_limit(4m)
  found = outcome_for(usual_setup(companies: [:shoals, :shoals, :shoals]))
  expect found.total(0).shade + found.total(0).exposure == 450_000
  for pen in 0..3 {
    expect found.total(pen) == found.total(0) and found.wins(pen) == 0
  }
}

// The light at a step of a trial, worked out from its setup with no World.
fn light_of(setup: Setup, step: Int) -> Light {
  (size, time) = (setup.shape.trial_pen_size(), F32(step) / 30)
  var radii: [F32; 5] = [5.6, 3.8, 4.6, 3.2, 8]
  for pad, percent in setup.pad_sizes { radii[pad] *= F32(percent / 50) / 2 }
  discs = List.filled_by(5, k => Disc { center: setup.places[k] * size, radius: radii[k] })
  boughs = sky.boughs_at(time, size, if setup.has_trees { 1 } else { 0 })
  Light { boughs, pads: [discs[0], discs[1], discs[2], discs[3]], lens: discs[4], time }
}

test "a trial has the counts of five plain runs of 900 steps, in its setup's light" {
  set_time_limit(4m)
  setup = Setup {
    ..small_setup(),
    places: [vec2(0.5, 0.5), vec2(0, 1), vec2(0.3, 0.4), vec2(0.7, 0.1), vec2(0.4, 0.6)],
    pad_sizes: each([100, 100, 100, 100], [200, 100, 250, 150]),
    has_trees: each(true, false),
    shape: Shape { width: 360, height: 161 },
  }

  rounds = outcome_for(setup).rounds
  expect rounds.size == 5
  for number, round in rounds {
    var pond = Pond(setup.companies, setup.shape.trial_pen_size(), number * 900 + 1)
    for step in 0..900 { pond.step(light_of(setup, number * 900 + step)) }
    expect round.pens == [pond.score(0), pond.score(1), pond.score(2)]
  }
}

test "frames of any length and pace give the same counts" {
  set_time_limit(4m)
  var trial = Trial(small_setup()), frame = 0
  while trial.outcome() is none {
    trial.advance(F32(frame * frame % 173) / 1000, Pace.all[frame / 7 % 3])
    frame += 1
  }

  expect trial.outcome() == outcome_for(small_setup())
}

test "a round ends after its 900th step, and the next starts the scores and trails again" {
  var trial = Trial(small_setup())
  trial.run(899)
  expect (trial.round_number(), trial.world.pond.steps) == (1, 900)
  trial.advance(10, :paused)
  trial.run(1)
  expect (trial.round_number(), trial.world.pond.steps) == (2, 1)
  expect trial.world.ledger == Ledger(3) and trial.world.trails == List.filled(3, Trails())
}

test "a setup has the props where they're going, and no shade that's fading" {
  var world = World(small_setup().companies)
  world.props.send(2, vec2(0.25, 0.75))
  world.props.grow(2)
  world.has_trees = false
  world.advance(0.02)

  trial = Trial(world.setup(small_setup().shape))
  expect trial.setup.companies == small_setup().companies
  expect trial.world.props.place(2) == vec2(0.25, 0.75)
  expect trial.world.props.pad_sizes == [100, 100, 150, 100]
  expect trial.world.light().boughs.all(bough => bough.density == 0)
}
