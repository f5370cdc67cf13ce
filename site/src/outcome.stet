// What a trial found, and who won its rounds.
import json { Json }
import ./ledger { probe_count, steps_per_entry }
import ./rules/fish { Tally }
import ./setup { Setup, pen_count }

pub const round_count = 5
pub const steps_per_round = 900

pub type PenNumber = Int where 0 <= it < pen_count

// The counts of each pen, and of the floor's probes.
pub data Round { pens: [Tally; pen_count], floor: Tally }

// Whether it has one count for each of a setup's fish at each of a round's steps.
pub fn Round.is_whole(self, setup: Setup) -> Bool {
  has_counts(@floor, probe_count * steps_per_round / steps_per_entry)
    and every pen in 0..pen_count {
      has_counts(@pens[pen], setup.companies[pen].fish_count() * steps_per_round)
    }
}

fn has_counts(tally: Tally, count: Size) -> Bool {
  0 <= tally.shade <= count and tally.exposure == count - tally.shade
}

pub type Outcome { pub readonly setup: Setup, pub readonly rounds: List<Round> }
  claim @rounds.size == round_count and every round in @rounds { round.is_whole(@setup) }

pub Outcome is Json

pub fn Outcome.new(setup: Setup, take rounds: List<Round>) -> Outcome {
  proved require rounds.size == round_count and every round in rounds { round.is_whole(setup) }

  Outcome { setup, rounds }
}

// One pen's counts over the whole trial.
pub fn Outcome.total(self, pen: PenNumber) -> Tally {
  claim result.shade == @rounds.sum(round => round.pens[pen].shade)
  claim result.shade + result.exposure == @setup.companies[pen].fish_count() * 4500

  Tally {
    shade: @rounds.sum(round => round.pens[pen].shade),
    exposure: @rounds.sum(round => round.pens[pen].exposure),
  }
}

pub fn Outcome.floor(self) -> Tally {
  Tally {
    shade: @rounds.sum(round => round.floor.shade),
    exposure: @rounds.sum(round => round.floor.exposure),
  }
}

pub fn Outcome.wins(self, pen: PenNumber) -> Size { @rounds.count(round => round.is_won_by(pen)) }

// The greatest unrounded share wins, and a tie for first has no winner.
pub fn Round.is_won_by(self, pen: PenNumber) -> Bool {
  spec own = @pens[pen]

  // The two shares are fractions, so each is multiplied by the other's denominator.
  claim result == every other, rival in @pens {
    other == pen
      or own.shade * (rival.shade + rival.exposure) > rival.shade * (own.shade + own.exposure)
  }

  every other, rival in @pens {
    other == pen
      or i128(@pens[pen].shade) * rival.exposure > i128(rival.shade) * @pens[pen].exposure
  }
}

pub proof fn no_round_has_two_winners(round: Round, a: PenNumber, b: PenNumber) {
  claim if round.is_won_by(a) and round.is_won_by(b) { a == b }
}
