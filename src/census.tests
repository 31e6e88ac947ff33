import random

test "the census counts what a look at every point does" (seed: u64) {
  var rng = random.new(seed)

  // Half meters, so that points often coincide or are exactly a radius apart.
  (across, up) = (1 + rng.below(30), 1 + rng.below(8))
  points = List.filled_by(rng.below(1000), _ => Point {
    x: rng.below(across) * 50 - 500,
    y: rng.below(across) * 50,
    z: rng.below(up) * -50,
  })

  census = Census.new(points)
  center = Point { x: rng.below(30) * 50 - 500, y: rng.below(30) * 50, z: 0 }
  for radius in 0..20 {
    expected = points.count(point => {
      (point.x - center.x).pow(2) + (point.y - center.y).pow(2) + point.z.pow(2)
        <= (radius * 100).pow(2)
    })

    for count in [0, 1, expected / 2, expected, expected + 1] {
      expect census.has_near(center, radius, count) == (expected >= count)
    }
  }
}
