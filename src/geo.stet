// Places on the earth, and the distances between them.
//
// A position is turned into a point in space once, in whole centimeters. From there on distances
// are exact, and the poles and the 180th meridian need no special care.

const cm_per_meter = 100
pub const earth_radius_cm = 637_100_880  // The mean radius: the earth is taken to be a sphere.

pub type Degrees = Decimal(7)  // The last place is about a centimeter.
pub type Latitude = Degrees where -90 <= it <= 90
pub type Longitude = Degrees where -180 <= it <= 180
pub data Position { latitude: Latitude, longitude: Longitude }

// A distance in a straight line.
pub type Meters = Int where 0 <= it <= max_meters
pub type Radius = Int where 1 <= it <= max_meters
const max_meters = 30_000_000  // No two points are farther apart than this.

// Centimeters from the earth's center, along one axis.
pub type Coordinate = Int where -earth_radius_cm <= it <= earth_radius_cm
pub data Point { x: Coordinate, y: Coordinate, z: Coordinate }

pub data Circle { center: Position, radius: Meters }

pub fn centimeters(distance: Meters) -> Int { distance * cm_per_meter }

fn radians(angle: Degrees) -> F64 { (F64(angle.units) / 1e7).to_radians() }

fn coordinate(fraction: F64) -> Coordinate {
  (fraction * F64(earth_radius_cm)).round().to_int(-earth_radius_cm, earth_radius_cm)
    else panic("sines and cosines are between -1 and 1")
}

pub fn Position.point(self) -> Point {
  latitude = radians(@latitude)
  longitude = radians(@longitude)
  Point {
    x: coordinate(latitude.cos() * longitude.cos()),
    y: coordinate(latitude.cos() * longitude.sin()),
    z: coordinate(latitude.sin()),
  }
}

// In square centimeters.
pub fn squared_distance(a: Point, b: Point) -> Int {
  (x, y, z) = (a.x - b.x, a.y - b.y, a.z - b.z)
  x * x + y * y + z * z
}

pub fn are_within(a: Point, b: Point, distance: Meters) -> Bool {
  squared_distance(a, b) <= centimeters(distance) * centimeters(distance)
}

// The angle of (x, y) from the x axis, to five places, which is about a meter on the ground.
fn angle_of(x: F64, y: F64) -> Degrees {
  Degrees.from_float(y.atan2(x).to_degrees(), :half_even)?.round(5, :half_even)
    else panic("an angle is between -180 and 180 degrees")
}

// The position on the surface above the points' center of mass.
fn middle_of(points: [Point]) -> Position {
  // Summing integers keeps the answer the same in any order.
  x = F64(points.sum(point => Int(point.x)))
  y = F64(points.sum(point => Int(point.y)))
  z = F64(points.sum(point => Int(point.z)))
  Position { latitude: angle_of(x.hypot(y), z), longitude: angle_of(x, y) }
}

// The distance, rounded up.
fn meters_between(a: Point, b: Point) -> Meters {
  claim are_within(a, b, result)
  claim result == 0 or not are_within(a, b, result - 1)

  rounded_down = squared_distance(a, b).isqrt() / cm_per_meter
  if are_within(a, b, rounded_down) { rounded_down } else { rounded_down + 1 }
}

pub fn Circle.covers(self, point: Point) -> Bool { are_within(@center.point(), point, @radius) }

// A circle that was a meter smaller would leave the point out.
pub spec fn Circle.barely_reaches(self, point: Point) -> Bool {
  @radius == 0 or not are_within(@center.point(), point, @radius - 1)
}

// A circle about the middle of the points, which just reaches the farthest.
pub fn Circle.around(points: [Point]) -> Circle {
  require not points.is_empty()
  claim every point in points { result.covers(point) }
  claim any point in points { result.barely_reaches(point) }

  center = middle_of(points)
  origin = center.point()
  var radius: Meters = 0
  for point in points { radius = max(radius, meters_between(origin, point)) }
  Circle { center, radius }
}
