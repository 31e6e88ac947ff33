// Counts the points near a place without visiting each one. Space is halved again and again into
// districts, and one that's wholly inside or outside the radius is settled at a glance. So the time
// goes by how many points are near the edge of the circle, and not by how many are in it.
import ./geo { Coordinate, Meters, Point, are_within }

part proofs/census

const max_listed = 64  // A district with more points than this is halved.

// A rough count skips any district on the circle's edge that has at most this fraction, 1/100, of
// the points that are sought. Skipping larger ones is quicker, but leaves more to the exact count.
// Only the speed depends on it.
const rough_divisor = 100

// Part of one axis, including both ends.
data Extent { low: Coordinate, high: Coordinate }

fn Extent.including(self, value: Coordinate) -> Extent {
  Extent { low: min(@low, value), high: max(@high, value) }
}

fn Extent.width(self) -> Int { @high - @low }
fn Extent.middle(self) -> Int { @low + @width() / 2 }
fn Extent.nearest(self, to: Coordinate) -> Coordinate { min(max(to, @low), @high) }

fn Extent.farthest(self, from: Coordinate) -> Coordinate {
  if from - @low > @high - from { @low } else { @high }
}

// A box, with its sides along the axes.
data Bounds { x: Extent, y: Extent, z: Extent }

fn Bounds.of(points: [Point]) -> Bounds {
  claim every point in points { result.holds(point) }

  empty = Extent { low: geo.earth_radius_cm, high: -geo.earth_radius_cm }
  var x = empty, y = empty, z = empty
  for point in points {
    x = x.including(point.x)
    y = y.including(point.y)
    z = z.including(point.z)
  }

  Bounds { x, y, z }
}

// Whether a point is in the lower half, when the box is halved across its longest side.
fn Bounds.is_low(self, point: Point) -> Bool {
  if @x.width() >= max(@y.width(), @z.width()) { return point.x <= @x.middle() }
  if @y.width() >= @z.width() { point.y <= @y.middle() } else { point.z <= @z.middle() }
}

// This takes the list so that it's freed at once, and isn't held while its halves are halved.
fn Bounds.halve(self, take points: List<Point>) -> (List<Point>, List<Point>) {
  (points.filter(point => @is_low(point)), points.filter(point => not @is_low(point)))
}

fn Bounds.nearest(self, to: Point) -> Point {
  Point { x: @x.nearest(to.x), y: @y.nearest(to.y), z: @z.nearest(to.z) }
}

fn Bounds.farthest(self, from: Point) -> Point {
  Point { x: @x.farthest(from.x), y: @y.farthest(from.y), z: @z.farthest(from.z) }
}

type Contents = listed(List<Point>) | halved(District, District)
data District { bounds: Bounds, size: Size, contents: Contents }

fn District.of(take points: List<Point>) -> District {
  claim result.is_valid() and is_permutation(result.points(), old points)

  bounds = Bounds.of(points)
  size = points.size
  is_one_place = max(bounds.x.width(), max(bounds.y.width(), bounds.z.width())) == 0
  if size <= max_listed or is_one_place {
    return District { bounds, size, contents: :listed(points) }
  }

  (low, high) = bounds.halve(points)
  District { bounds, size, contents: :halved(District.of(low), District.of(high)) }
}

// How many of its points are within the radius. The count may stop once it has reached `enough`,
// and it leaves out any district on the circle's edge that has no more than `grain` points.
fn District.count_near(self, center: Point, radius: Meters, enough: Int, grain: Int) -> Size {
  proved require @is_valid()
  claim result <= count_within(@points(), center, radius)
  claim if grain == 0 and result < enough { result == count_within(@points(), center, radius) }

  proof corners_settle_the_count(@bounds, @points(), center, radius)
  if enough <= 0 or not are_within(center, @bounds.nearest(center), radius) { return 0 }
  if are_within(center, @bounds.farthest(center), radius) { return @size }
  if @size <= grain { return 0 }
  match @contents {
    :listed(points) => points.count(point => are_within(center, point, radius))
    :halved(low, high) => {
      found = low.count_near(center, radius, enough, grain)
      found + high.count_near(center, radius, enough - found, grain)
    }
  }
}

pub type Census { pub readonly points: List<Point>, whole: District }
  claim @whole.is_valid() and is_permutation(@whole.points(), @points)

pub fn Census.new(take points: List<Point>) -> Census {
  claim result.points == old points

  Census { whole: District.of(points), points }
}

pub spec fn count_within(points: [Point], center: Point, radius: Meters) -> Int {
  points.count(point => are_within(center, point, radius))
}

// Whether at least `count` of the points are within the radius of `center`.
pub fn Census.has_near(self, center: Point, radius: Meters, count: Int) -> Bool {
  claim result == (count_within(@points, center, radius) >= count)

  // A rough count is much quicker, and settles all but the close calls.
  @whole.count_near(center, radius, count, grain: count / rough_divisor) >= count
    or @whole.count_near(center, radius, count, grain: 0) >= count
}
