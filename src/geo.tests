fn at(latitude: Latitude, longitude: Longitude) -> Point {
  Position { latitude, longitude }.point()
}

test "a thousandth of a degree is 111.2 m, and half that from east to west at 60 degrees" {
  expect meters_between(at(51.5, -0.1), at(51.501, -0.1)) == 112
  expect meters_between(at(0, 30), at(0, 30.001)) == 112
  expect meters_between(at(-60, 30), at(-60, 30.001)) == 56
}

test "distances cross the 180th meridian and the poles" {
  expect meters_between(at(0, 179.9995), at(0, -179.9995)) == 112
  expect meters_between(at(89.9995, 0), at(89.9995, 180)) == 112
  expect meters_between(at(90, 0), at(-90, 0)) == 12_742_018
}

test "a circle is centered between its points" {
  expect Circle.around([at(51.5, -0.1)])
    == Circle { center: Position { latitude: 51.5, longitude: -0.1 }, radius: 0 }
  expect Circle.around([at(-17, 179.999), at(-17, -179.997)])
    == Circle { center: Position { latitude: -17, longitude: -179.999 }, radius: 213 }
}

test "a circle covers its points, with less than a meter to spare" (
  first: Position,
  others: List<Position>,
) {
  points = (others + [first]).map(position => position.point())
  circle = Circle.around(points)
  expect points.all(point => circle.covers(point))
  if circle.radius > 0 {
    smaller = Circle { ..circle, radius: circle.radius - 1 }
    expect not points.all(point => smaller.covers(point))
  }
}
