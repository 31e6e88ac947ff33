// Why points that are near each other are in cubes that touch.
part of grid

proof fn near_points_touch(a: Point, b: Point, radius: Radius) {
  require are_within(a, b, radius)
  claim cube_of(a, radius).touches(cube_of(b, radius))

  near_on_axis(a.x, b.x, centimeters(radius))
  near_on_axis(a.y, b.y, centimeters(radius))
  near_on_axis(a.z, b.z, centimeters(radius))
}

proof fn near_on_axis(a: Int, b: Int, side: Int) {
  require side > 0, (a - b) * (a - b) <= side * side
  claim -1 <= a.floor_div(side) - b.floor_div(side) <= 1

  prove -side <= a - b <= side
}
