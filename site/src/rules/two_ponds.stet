// The rule that light never sets a heading, put as a comparison of two ponds. It doesn't say how a
// heading is worked out, so it stands whatever becomes of the steering. Nothing here runs.
import ./light { Light }
import ./pen { Pen }
import ./pond { Pond }

// Take two ponds whose fish are in the same spots and face the same ways. Whatever light each has
// had, and whatever light each gets now, their fish still face the same ways after a step.
pub fn light_turns_no_fish(
  take left: Pond,
  left_light: Light,
  take right: Pond,
  right_light: Light,
) -> ProofOnly<Bool> {
  proved require left.steps == right.steps and identical(left.pen_size, right.pen_size)
  proved require left.pens.size == right.pens.size
  proved require every p, pen in left.pens { stand_alike(pen, right.pens[p]) }
  claim result

  left.step(left_light)
  right.step(right_light)

  proof_only(every p, pen in left.pens { face_alike(pen, right.pens[p]) })
}

spec fn face_alike(a: Pen, b: Pen) -> Bool {
  a.fish.size == b.fish.size
    and every k, one in a.fish { identical(one.pose.heading, b.fish[k].pose.heading) }
}

spec fn stand_alike(a: Pen, b: Pen) -> Bool {
  a.company == b.company
    and face_alike(a, b)
    and every k, one in a.fish { identical(one.pose.spot, b.fish[k].pose.spot) }
}
