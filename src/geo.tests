import random { Rng }

fn at(latitude: Latitude, longitude: Longitude) -> Point {
  Position { latitude, longitude }.point()
}

test "a thousandth of a degree is 111.2 m, and half that from east to west at 60 degrees" {
  expect meters_between(at(51.5, -0.1), at(51.501, -0.1)) == 112
  expect meters_between(at(0, 30), at(0, 30.001)) == 112
  expect meters_between(at(-60, 30), at(-60, 30.001)) == 56
}

test "distances cross the 180th meridian and the poles" {
  expect meters_between(at(0, 179.9995), at(0, -179.9995)) == 112
  expect meters_between(at(89.9995, 0), at(89.9995, 180)) == 112
  expect meters_between(at(90, 0), at(-90, 0)) == 12_742_018
}

test "a circle is centered between its points" {
  expect Circle.around([at(51.5, -0.1)])
    == Circle { center: Position { latitude: 51.5, longitude: -0.1 }, radius: 0 }
  expect Circle.around([at(-17, 179.999), at(-17, -179.997)])
    == Circle { center: Position { latitude: -17, longitude: -179.999 }, radius: 213 }
}

test "a circle covers its points, with less than a meter to spare" (
  first: Position,
  others: List<Position>,
) {
  points = (others + [first]).map(position => position.point())
  circle = Circle.around(points)
  expect points.all(point => circle.covers(point))
  if circle.radius > 0 {
    smaller = Circle { ..circle, radius: circle.radius - 1 }
    expect not points.all(point => smaller.covers(point))
  }
}

// The straight line between two positions in meters, by the haversine formula.
fn chord(a: Position, b: Position) -> F64 {
  [north_a, east_a, north_b, east_b] = [a.latitude, a.longitude, b.latitude, b.longitude].map(
    angle => F64(angle.units) * 1.7453292519943295e-9
  ) else panic("there are four angles")
  haversine = ((north_a - north_b) / 2.0).sin().powi(2)
    + north_a.cos() * north_b.cos() * ((east_a - east_b) / 2.0).sin().powi(2)
  2.0 * 6_371_008.8 * haversine.sqrt()
}

// Generated positions lean toward zero, so these are spread evenly over the angles.
fn anywhere(edit rng: Rng) -> Position {
  Position {
    latitude: Degrees.units(rng.below(1_800_000_001) - 900_000_000),
    longitude: Degrees.units(rng.below(3_600_000_001) - 1_800_000_000),
  }
}

test "any distance is within 2 cm of the haversine formula's" (seed: u64) {
  var rng = random.new(seed)
  a = anywhere(edit rng)
  b = anywhere(edit rng)
  expect (F64(squared_distance(a.point(), b.point())).sqrt() / 100.0 - chord(a, b)).abs() < 0.02
}

test "anywhere on earth, the circle around one place is centered within a meter of it" (seed: u64) {
  var rng = random.new(seed)
  place = anywhere(edit rng)
  expect chord(Circle.around([place.point()]).center, place) < 1.0
}

test "the circle around a neighborhood is centered on its average position" (seed: u64) {
  var rng = random.new(seed)

  // Angles can't be averaged near a pole or across the 180th meridian.
  south = rng.below(1_600_000_000) - 800_000_000
  west = rng.below(3_580_000_000) - 1_790_000_000
  places = List.filled_by(1 + rng.below(20), _ => Position {
    latitude: Degrees.units(south + rng.below(50_000)),
    longitude: Degrees.units(west + rng.below(50_000)),
  })

  average = Position {
    latitude: Degrees.units(places.sum(place => Int(place.latitude.units)) / places.size),
    longitude: Degrees.units(places.sum(place => Int(place.longitude.units)) / places.size),
  }

  expect chord(Circle.around(places.map(place => place.point())).center, average) < 1.0
}
