import ./setup { usual_setup }

// Each row has the shade of a round's 24, 36 and 500 fish.
pub fn outcome_of(shades: [[Int; 3]]) -> Outcome {
  rounds = shades.map(row => Round {
    pens: [out_of(row[0], 21_600), out_of(row[1], 32_400), out_of(row[2], 450_000)],
    floor: out_of(row[0] / 10, 6000),
  })

  Outcome(usual_setup(), rounds)
}

fn out_of(shade: Int, count: Int) -> Tally { Tally { shade, exposure: count - shade } }

pub fn close_contest() -> Outcome {
  outcome_of([
    [10_801, 16_200, 225_000],  // All three round to 50%, and the lone fish lead by one count.
    [2160, 19_440, 270_000],    // The groups and the school tie for first, at 60%.
    [4320, 6480, 450_000],      // The other two tie for second.
    [0, 0, 0],
    [8640, 9720, 405_000],
  ])
}

test "the greatest unrounded share wins a round, and a tie for first has no winner" {
  found = close_contest()
  winners = found.rounds.map(round => [0, 1, 2].filter(pen => round.is_won_by(pen)))
  expect winners == [[0], [], [2], [], [2]]
  expect [0, 1, 2].map(pen => found.wins(pen)) == [1, 0, 2]
}

test "the totals have all five rounds" {
  expect close_contest().total(1) == Tally { shade: 51_840, exposure: 110_160 }
  expect close_contest().floor() == Tally { shade: 2592, exposure: 27_408 }
}
