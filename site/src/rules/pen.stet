// The fish that share one pen.
import math { tau }
import shading { Vec2, direction, noise, random, sqrt, vec2 }
import ./fish { Fish, Pose, Tally, brightness_of, keep_inside }
import ./light { Light }
import ./steering

type Count = Int where 1 <= it <= 1000

// A fish only heeds its own group. So a pen can hold many lone fish or small groups at once, and
// its score isn't just one fish's luck.
pub table Company | group_size: Count | group_count: Count {
  lone            | 1                 | 24
  small_groups    | 4                 | 9
  shoals          | 25                | 4
  school          | 500               | 1
}

pub fn Company.fish_count(self) -> Int { @group_size * @group_count }

// The fish are listed group by group.
pub data Pen { company: Company, fish: List<Fish> } where fish.size == company.fish_count()

// The larger a group is, the more widely it's scattered at first. A school fills its whole pen.
pub fn Pen.new(company: Company, size: Vec2, seed: Int) -> Pen {
  claim result.company == company
  claim every one in result.fish { one.tally.shade == 0 and one.tally.exposure == 0 }
  claim if size.x >= 0 and size.y >= 0 {
    every one in result.fish { one.is_inside(size) }
  }

  scatter = sqrt(F32(company.group_size) / F32(Company.school.group_size))
  released = List.filled_by(company.fish_count(), number => {
    meeting_place = random_place(seed, -1 - number / company.group_size)
    spot = size * (meeting_place.mix(random_place(seed, number), scatter) * 0.9 + 0.05)
    Fish {
      pose: Pose {
        spot: keep_inside(spot, size),
        heading: direction(noise(spot * 0.05) * 3 * tau),
      },
    }
  })

  Pen { company, fish: released }
}

// From (0, 0) to (1, 1).
fn random_place(seed: Int, number: Int) -> Vec2 {
  luck = (seed *% 10_000 +% number) *% 2
  vec2(random(luck), random(luck +% 1))
}

// Every fish turns by what it sees of the others, and then swims at the speed that the light at
// its own spot gives it.
pub fn Pen.step(edit self, light: Light, size: Vec2, step: Int) {
  spec before = old @fish

  // No spot, heading, light or pen can stop a step. Only a count that outgrows 64 bits could.
  claim never panics except [Tally.count]

  claim @company == old @company
  claim every k, one in @fish { one.has_felt(light, before[k]) }
  claim @has_moved(old self, size, step)
  claim if size.x >= 0 and size.y >= 0 {
    every one in @fish { one.is_inside(size) }
  }

  headings = next_headings(@fish.map(one => one.pose), @company, size, step)
  for k in 0..@fish.size {
    brightness = brightness_of(light.at(@fish[k].pose.spot))
    @fish[k].swim(headings[k], brightness, size)
  }
}

// Says that every fish has turned and swum as a step should make it. The headings are worked out
// from where the fish were and which way they faced. Those two fields are named, so that a new one
// can't carry the light to the steering.
pub spec fn Pen.has_moved(self, before: Pen, size: Vec2, step: Int) -> Bool {
  poses = before.fish.map(one => Pose { spot: one.pose.spot, heading: one.pose.heading })
  if not (next_headings(poses, before.company, size, step) returns _) { return false }
  headings = next_headings(poses, before.company, size, step)
  @fish.size == before.fish.size and every k, one in @fish {
    identical(one.pose.heading, headings[k]) and one.has_swum(before.fish[k], size)
  }
}

// Says that a total has the shade of all this pen's fish, and one count for each at each step.
pub spec fn Pen.adds_up_to(self, total: Tally, steps: Int) -> Bool {
  total.shade == @fish.sum(one => one.tally.shade)
    and total.shade >= 0
    and total.exposure >= 0
    and total.shade + total.exposure == @company.fish_count() * steps
}

fn next_headings(poses: [Pose], company: Company, size: Vec2, step: Int) -> List<Vec2> {
  require poses.size == company.fish_count()
  claim result.size == poses.size

  // A fish heeds only its own group.
  claim every group in 0..company.group_count {
    is_steered_apart(result, poses, company, group, size, step)
  }

  var headings = List<Vec2>()
  for group in 0..company.group_count {
    invariant headings.size == group * company.group_size

    first = group * company.group_size
    headings.append(
      steering.next_headings(poses[first..first + company.group_size], size, first, step)
    )
  }

  headings
}

// Says that one group's headings are those that it would get with no other fish in the pen.
spec fn is_steered_apart(
  headings: [Vec2],
  poses: [Pose],
  company: Company,
  group: Int,
  size: Vec2,
  step: Int,
) -> Bool {
  (first, end) = (group * company.group_size, (group + 1) * company.group_size)
  0 <= first <= end <= min(headings.size, poses.size)
    and identical(
      headings[first..end],
      steering.next_headings(poses[first..end], size, first, step)[..],
    )
}
