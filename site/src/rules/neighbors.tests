import shading { vec2 }

test "it finds the same fish as looking at all of them" (places: List<(u8, u8)>) {
  poses = places.map(((x, y)) => Pose { spot: vec2(F32(x), F32(y)) / 25.5, heading: vec2(1, 0) })
  neighbors = Neighbors(poses)
  for pose in poses {
    var found = List<Int>(), expected = List<Int>()
    neighbors.each_near(pose.spot, other => {
      if (poses[other].spot - pose.spot).length() < reach { found.push(other) }
    })

    for number, other in poses {
      if (other.spot - pose.spot).length() < reach { expected.push(number) }
    }

    expect found.sorted() == expected
  }
}
