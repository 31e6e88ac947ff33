// Why a district can be counted from its bounds.
part of census

spec fn Bounds.holds(self, point: Point) -> Bool {
  @x.low <= point.x <= @x.high and @y.low <= point.y <= @y.high and @z.low <= point.z <= @z.high
}

spec fn District.points(self) -> [Point] {
  match @contents {
    :listed(points) => points
    :halved(low, high) => low.points() + high.points()
  }
}

// Its size and its bounds fit its points, and the same goes for its halves.
spec fn District.is_valid(self) -> Bool {
  @size == @points().size
    and (every point in @points() { @bounds.holds(point) })
    and if @contents is :halved(low, high) { low.is_valid() and high.is_valid() }
}

proof fn corners_settle_the_count(bounds: Bounds, points: [Point], center: Point, radius: Meters) {
  require every point in points { bounds.holds(point) }
  claim if not are_within(center, bounds.nearest(center), radius) {
    count_within(points, center, radius) == 0
  }

  claim if are_within(center, bounds.farthest(center), radius) {
    count_within(points, center, radius) == points.size
  }

  prove every point in points {
    geo.squared_distance(center, bounds.nearest(center))
      <= geo.squared_distance(center, point)
      <= geo.squared_distance(center, bounds.farthest(center))
  } by {
    is_between_ends(bounds.x, point.x, center.x)
    is_between_ends(bounds.y, point.y, center.y)
    is_between_ends(bounds.z, point.z, center.z)
  }
}

proof fn is_between_ends(extent: Extent, value: Coordinate, center: Coordinate) {
  require extent.low <= value <= extent.high

  spec least = center - extent.nearest(center)
  spec most = center - extent.farthest(center)
  claim least * least <= (center - value) * (center - value) <= most * most
}
