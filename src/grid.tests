// Half meters, so that points often coincide, lie on a cube's face or are exactly a radius apart.
type Step = Int where -6 <= it <= 6
type SmallRadius = Int where 1 <= it <= 3
data Spot { x: Step, y: Step, z: Step }

fn Spot.point(self) -> Point { Point { x: @x * 50, y: @y * 50, z: @z * 50 } }

test "the grid finds what a look at every point finds" (
  spots: List<Spot>,
  center: Spot,
  radius: SmallRadius,
  start: Step,
  end: u8,
) {
  var expected = List<Size>()
  for index, spot in spots {
    (x, y, z) = (spot.x - center.x, spot.y - center.y, spot.z - center.z)
    if start <= index < end and x * x + y * y + z * z <= 4 * radius * radius {
      expected.push(index)
    }
  }

  grid = Grid.new(spots.map(spot => spot.point()), radius)
  expect grid.near(center.point(), start, end).sorted() == expected
}
