// The scores as the viewer sees them, and how they went over the last while.
import shading { fract, vec2 }
import ./rules/fish { Tally, brightness_of, steps_per_second }
import ./rules/light { Light }
import ./rules/pond { Pond }

// The ledger is brought up to date twice a second, and remembers a minute and a half.
pub const steps_per_entry = steps_per_second / 2
pub const most_entries = 180

// This many spots of the floor are tested for shade at each entry.
pub const probe_count = 100

pub type Percent = Int where 0 <= it <= 100

// `recent` has the share of each entry's own counts that were in shade, with the latest last.
pub data Account { total: Tally = Tally {}, recent: List<Percent> = [] }

// `floor` counts spots and not fish. It's what a fish would score if light made no difference to
// it.
pub type Ledger { pub readonly pens: List<Account>, pub readonly floor: Tally = Tally {} }
  claim @floor.shade >= 0 and @floor.exposure >= 0

pub fn Ledger.new(pen_count: Size) -> Ledger { Ledger { pens: List.filled(pen_count, Account {}) } }

// Call this after each step, with the light that the step had.
pub fn Ledger.note(edit self, pond: Pond, light: Light) {
  proved require @pens.size == pond.pens.size
  claim @pens.size == old @pens.size

  // Every pen is entered at the same step, each with the counts of its own fish.
  claim if pond.steps % steps_per_entry == 0 {
    every number, account in @pens { pond.pens[number].adds_up_to(account.total, pond.steps) }
  } else {
    identical(self, old self)
  }

  claim if pond.steps % steps_per_entry == 0 {
    @floor.shade + @floor.exposure == old @floor.shade + old @floor.exposure + probe_count
  }

  if pond.steps % steps_per_entry != 0 { return }
  for number in 0..@pens.size { @pens[number].enter(pond.score(number)) }
  for done in 0..probe_count {
    invariant @floor.shade + @floor.exposure == old @floor.shade + old @floor.exposure + done

    // These two strides spread the probes evenly over the floor.
    probe = F32((@floor.shade + @floor.exposure) % 10_000)
    spot = vec2(fract(probe * 0.7548777), fract(probe * 0.5698403)) * pond.pen_size
    @floor.count(brightness_of(light.at(spot)))
  }
}

fn Account.enter(edit self, total: Tally) {
  added = Tally { shade: total.shade - @total.shade, exposure: total.exposure - @total.exposure }
  @recent.push(percent_in_shade(added) else panic("no fish has counted since the last entry"))
  if @recent.size > most_entries { _ = @recent.remove(0) }
  @total = total
}

// To the nearest percent, or none if nothing has been counted.
pub fn percent_in_shade(tally: Tally) -> Percent? {
  require tally.shade >= 0, tally.exposure >= 0
  spec counts = tally.shade + tally.exposure

  claim (result is none) == (counts == 0)
  claim if result is some(percent) {
    -counts <= 2 * (percent * counts - 100 * tally.shade) <= counts
  }

  all = tally.shade + tally.exposure
  if all == 0 { return none }
  (200 * tally.shade + all) / (2 * all)
}
