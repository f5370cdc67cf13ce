import ./rules/light { clear_sky, under_bough }

const size = vec2(100, 60)

fn run(edit ledger: Ledger, edit pond: Pond, light: Light, steps: Int) {
  for _ in 0..steps {
    pond.step(light)
    ledger.note(pond, light)
  }
}

test "each entry has its own share, and the total has them all" {
  var pond = Pond([:lone], size, 1), ledger = Ledger(1)
  run(edit ledger, edit pond, clear_sky(), 25)
  run(edit ledger, edit pond, under_bough(size / 2, 1000), 20)
  expect ledger.pens[0].recent == [0, 33, 100]
  expect percent_in_shade(ledger.pens[0].total) == 44
}

test "the oldest entries are forgotten" {
  var pond = Pond([:lone], size, 1), ledger = Ledger(1)
  run(edit ledger, edit pond, under_bough(size / 2, 1000), 30)
  run(edit ledger, edit pond, clear_sky(), most_entries * steps_per_entry)
  expect ledger.pens[0].recent == List.filled(most_entries, 0)
}

test "the floor's score is the share of it that's shaded" {
  var pond = Pond([:lone], size, 1), ledger = Ledger(1), light = clear_sky()

  // This shadow's radius is about 20.4, so it covers 1,300 of the pen's 6,000.
  light.pads[0].center = size / 2
  light.pads[0].radius = 20
  run(edit ledger, edit pond, light, 300)
  expect percent_in_shade(ledger.floor) == 22
}

test "the floor's score is an average over the same entries as the fish's" (shaded: List<Bool>) {
  var pond = Pond([:lone], size, 1), ledger = Ledger(1)
  for is_shaded in shaded {
    light = if is_shaded { under_bough(size / 2, 1000) } else { clear_sky() }
    run(edit ledger, edit pond, light, steps_per_entry)
    expect percent_in_shade(ledger.floor) == percent_in_shade(ledger.pens[0].total)
  }
}
