// The pens that are being compared. Other modules can only change a Pond through these methods, so
// its claims hold whatever the viewer does.
import shading { Vec2 }
import ./fish { Tally, keep_inside }
import ./light { Light }
import ./pen { Company, Pen }

pub type PenSize = Vec2 where it.x >= 0 and it.y >= 0

// The pens have one size between them, and each measures from its own top left corner. `steps`
// counts from when the scores last began.
pub type Pond {
  pub readonly pens: List<Pen>,
  pub readonly pen_size: PenSize,
  pub readonly steps: Int,
}
  // Every fish adds one count for each step, to either its shade or its exposure.
  claim every pen in @pens {
    every one in pen.fish {
      one.tally.shade >= 0
        and one.tally.exposure >= 0
        and one.tally.shade + one.tally.exposure == @steps
    }
  }
  // No fish ever gets past a divider or onto the bank.
  claim every pen in @pens {
    every one in pen.fish { one.is_inside(@pen_size) }
  }

// Every pen gets the same seed, so pens that have the same company start alike.
pub fn Pond.new(companies: [Company], pen_size: PenSize, seed: Int) -> Pond {
  claim result.steps == 0 and result.pens.size == companies.size
  claim every k, pen in result.pens { pen.company == companies[k] }

  Pond { pens: companies.map(company => Pen(company, pen_size, seed)), pen_size, steps: 0 }
}

pub fn Pond.step(edit self, light: Light) {
  spec before = old @pens

  claim @steps == old @steps + 1 and @pens.size == before.size
  claim identical(@pen_size, old @pen_size)
  claim every p, pen in @pens { pen.company == before[p].company }

  // Every pen gets exactly the same light.
  claim every p, pen in @pens {
    every k, one in pen.fish { one.has_felt(light, before[p].fish[k]) }
  }

  // The light sets how far a fish swims, and never which way it turns.
  claim every p, pen in @pens { pen.has_moved(before[p], @pen_size, old @steps) }

  for number in 0..@pens.size {
    invariant every p in 0..number { @pens[p].has_moved(before[p], @pen_size, @steps) }

    @pens[number].step(light, @pen_size, @steps)
  }

  @steps += 1
}

// Stretches the pens to a new size, and the fish's places with them.
pub fn Pond.resize(edit self, pen_size: PenSize) {
  claim @steps == old @steps and identical(@pen_size, pen_size)
  claim @pens.size == old @pens.size
  claim every p, pen in @pens {
    pen.company == (old @pens)[p].company
      and every k, one in pen.fish { one.tally == (old @pens)[p].fish[k].tally }
  }

  // It turns no fish, and moves each by the same stretch, however bright its spot is.
  claim every p, pen in @pens {
    every k, one in pen.fish {
      before = (old @pens)[p].fish[k].pose
      stretched = keep_inside(before.spot * (pen_size / old @pen_size), pen_size)
      identical(one.pose.heading, before.heading) and identical(one.pose.spot, stretched)
    }
  }

  stretch = pen_size / @pen_size
  for edit pen in @pens {
    for k in 0..pen.fish.size {
      pen.fish[k].pose.spot = keep_inside(pen.fish[k].pose.spot * stretch, pen_size)
    }
  }

  @pen_size = pen_size
}

// The counts of all the fish in one pen.
pub fn Pond.score(self, number: Size) -> Tally {
  require number < @pens.size
  claim @pens[number].adds_up_to(result, @steps)

  var total = Tally {}
  for k, one in @pens[number].fish {
    invariant total.shade + total.exposure == k * @steps

    total.shade += one.tally.shade
    total.exposure += one.tally.exposure
  }

  total
}
