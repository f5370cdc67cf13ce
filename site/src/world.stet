// The pond and everything above it, as time goes by.
import shading { saturate, vec2 }
import ./ledger { Ledger }
import ./pacing { Pace, Pacer }
import ./props { Props }
import ./rules/fish { steps_per_second }
import ./rules/light { Light, pad_count }
import ./rules/pen { Company }
import ./rules/pond { PenSize, Pond }
import ./rules/sky
import ./setup { Setup, Shape, pen_count }
import ./trails { Trails }

// `leafiness` follows `has_trees`, so that their shade fades in and out. `age` counts the steps
// that have been taken, through every restart.
pub type World {
  pub readonly pond: Pond,
  pub readonly ledger: Ledger,
  pub readonly trails: List<Trails>,
  pub props: Props = Props(),
  pub has_trees: Bool = true,
  leafiness: F32 = 1,
  age: Int = 0,
  pacer: Pacer = Pacer(),
}
  claim @ledger.pens.size == @pond.pens.size and @trails.size == @pond.pens.size
  // The scores that the viewer compares have one count for each fish at each of the same steps.
  claim every number, account in @ledger.pens {
    steps_scored = @pond.steps - @pond.steps % ledger.steps_per_entry
    account.total.shade + account.total.exposure
      == @pond.pens[number].company.fish_count() * steps_scored
  }
  claim every account in @ledger.pens { account.total.shade >= 0 and account.total.exposure >= 0 }
  claim @pond.steps >= 0
  claim @ledger.floor.shade + @ledger.floor.exposure
    == ledger.probe_count * (@pond.steps / ledger.steps_per_entry)

pub fn World.new(companies: [Company]) -> World {
  var world = World { pond: Pond([], vec2(100, 60), 0), ledger: Ledger(0), trails: [] }
  world.restart(companies)
  world
}

// A world that has just been restarted at this age, and owes nothing to earlier play.
pub fn World.from_setup(setup: Setup, age: Int) -> World {
  claim result.pond.steps == 1 and result.pond.pens.size == pen_count
  claim every number, pen in result.pond.pens { pen.company == setup.companies[number] }
  claim result.props.pad_sizes == setup.pad_sizes

  var world = World {
    pond: Pond([], setup.shape.trial_pen_size(), 0),
    ledger: Ledger(0),
    trails: [],
    props: Props.resting_at(setup.places, setup.pad_sizes),
    has_trees: setup.has_trees,
    leafiness: if setup.has_trees { 1 } else { 0 },
    age,
  }

  world.restart(setup.companies)
  world
}

// What the viewer has arranged, as it will be once the props and the shade have settled.
pub fn World.setup(self, shape: Shape) -> Setup {
  require @pond.pens.size == pen_count
  claim result.pad_sizes == @props.pad_sizes

  companies = [@pond.pens[0].company, @pond.pens[1].company, @pond.pens[2].company]
  Setup {
    companies,
    places: @props.goals(),
    pad_sizes: @props.pad_sizes,
    has_trees: @has_trees,
    shape,
  }
}

// Releases new fish in all the pens at once, so that their scores cover the same steps. The light
// carries on as it was.
pub fn World.restart(edit self, companies: [Company]) {
  claim @pond.steps == 1 and @pond.pens.size == companies.size
  claim every number, pen in @pond.pens { pen.company == companies[number] }
  claim identical(@props, old @props)

  @pond = Pond(companies, @pond.pen_size, @age + 1)
  @ledger = Ledger(companies.size)
  @trails = companies.map(_ => Trails())

  // This way the fish have felt the light before their first picture.
  @step()
}

pub fn World.resize(edit self, pen_size: PenSize) {
  claim @pond.pen_size == pen_size and @pond.steps == old @pond.steps
  claim identical(@ledger, old @ledger) and identical(@props, old @props)

  if pen_size != @pond.pen_size { @pond.resize(pen_size) }
}

// Moves everything on by the time that one frame took. The fish take steps of a fixed length.
pub fn World.advance(edit self, seconds: F32, pace: Pace = :normal) {
  claim identical(@pond.pen_size, old @pond.pen_size)
  claim @props.pad_sizes == old @props.pad_sizes

  // Between steps, nothing happens to a fish.
  claim @pond.steps >= old @pond.steps
  claim if @pond.steps == old @pond.steps { identical(@pond, old @pond) }

  @props.glide(seconds)
  @leafiness = saturate(@leafiness + (if @has_trees { seconds } else { -seconds }))
  for _ in 0..@pacer.steps_for(seconds, pace) { @step() }
}

pub fn World.step(edit self) {
  // The fish take one step, in the light that the viewer has arranged, and nothing else moves them.
  claim identical(@pond, stepped(old @pond, old @light()))
  claim identical(@props, old @props)
  claim @pond.steps == old @pond.steps + 1
  claim if @pond.steps % ledger.steps_per_entry == 0 {
    every number, account in @ledger.pens {
      @pond.pens[number].adds_up_to(account.total, @pond.steps)
    }
  } else {
    identical(@ledger, old @ledger)
  }

  light = @light()
  @pond.step(light)
  @ledger.note(@pond, light)
  if @pond.steps % trails.steps_per_mark == 0 {
    for number, pen in @pond.pens { @trails[number].extend(pen, @pond.pen_size) }
  }

  @age += 1
}

// This is for claims, which can't call a method that edits.
fn stepped(take pond: Pond, light: Light) -> Pond {
  pond.step(light)
  pond
}

// The part of the last step that shouldn't show yet, from 0.0 to 1.0.
pub fn World.lag(self) -> F32 { @pacer.lag() }

// The one pattern of light that falls on every pen.
pub fn World.light(self) -> Light {
  // The lens and every pad are just where the viewer has them now, and just as large.
  claim identical(result.lens, @props.disc(props.lens, @pond.pen_size))
  claim every id in 0..pad_count { identical(result.pads[id], @props.disc(id, @pond.pen_size)) }

  (size, time) = (@pond.pen_size, F32(@age) / steps_per_second)
  lens = @props.disc(props.lens, size)
  var pads = [lens; pad_count]
  for id in 0..pad_count { pads[id] = @props.disc(id, size) }
  Light { boughs: sky.boughs_at(time, size, @leafiness), pads, lens, time }
}
