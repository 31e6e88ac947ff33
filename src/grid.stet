// Finds the points near a place without looking at them all. Space is cut into cubes as wide as the
// radius, so whatever is near a point is in its cube or in one of the 26 that touch it.
import ./geo { Point, Radius, are_within, centimeters }

part proofs/grid

data Cube { x: Int, y: Int, z: Int }

pub type Grid {
  pub readonly points: List<Point>,
  pub readonly radius: Radius,
  cubes: Map<Cube, List<Size>>,
}
  claim is_filed(@cubes, @points, @radius)

// Each cube lists the indexes of its own points, all of them and in order.
spec fn is_filed(cubes: Map<Cube, List<Size>>, points: [Point], radius: Radius) -> Bool {
  (every cube, members in cubes {
    is_rising(members) and every index in members {
      index < points.size and cube_of(points[index], radius) == cube
    }
  })
    and every index, point in points {
      cubes.get(cube_of(point, radius)) is some(members) and members.has(index)
    }
}

spec fn is_rising(indexes: [Size]) -> Bool {
  every j in 0..indexes.size {
    every i in 0..j { indexes[i] < indexes[j] }
  }
}

fn cube_of(point: Point, radius: Radius) -> Cube {
  side = centimeters(radius)
  Cube { x: point.x.floor_div(side), y: point.y.floor_div(side), z: point.z.floor_div(side) }
}

spec fn Cube.touches(self, other: Cube) -> Bool {
  -1 <= @x - other.x <= 1 and -1 <= @y - other.y <= 1 and -1 <= @z - other.z <= 1
}

// The cubes that can hold a point within `radius` of `center`, each once.
fn cubes_around(center: Point, radius: Radius) -> List<Cube> {
  claim result.all_distinct(cube => cube)
  claim every point: Point {
    if are_within(center, point, radius) { result.has(cube_of(point, radius)) }
  }

  middle = cube_of(center, radius)
  cubes = List.filled_by(27, n => Cube {
    x: middle.x + n / 9 - 1,
    y: middle.y + n / 3 % 3 - 1,
    z: middle.z + n % 3 - 1,
  })

  prove every point: Point {
    if are_within(center, point, radius) { cubes.has(cube_of(point, radius)) }
  } by {
    near_points_touch(center, point, radius)
    cube = cube_of(point, radius)
    (x, y, z) = (cube.x - middle.x, cube.y - middle.y, cube.z - middle.z)
    prove cubes[(x + 1) * 9 + (y + 1) * 3 + z + 1] == cube
  }

  cubes
}

pub fn Grid.new(take points: List<Point>, radius: Radius) -> Grid {
  claim result.points == old points and result.radius == radius

  var cubes = Map<Cube, List<Size>>()
  for index, point in points {
    invariant is_filed(cubes, points[..index], radius)

    cubes.get_or_insert(cube_of(point, radius), []).push(index)
  }

  Grid { points, radius, cubes }
}

// The part of `indexes` that's in `start..end`.
fn between(indexes: [Size], start: Int, end: Int) -> [Size] {
  proved require is_rising(indexes)
  claim is_rising(result)
  claim every index in result { start <= index < end and indexes.has(index) }
  claim every index in indexes {
    if start <= index < end { result.has(index) }
  }

  rest = indexes[indexes.partition_point(index => index < start)..]
  rest[..rest.partition_point(index => index < end)]
}

// The indexes in `start..end` whose points are within the radius of `center`, each once.
pub fn Grid.near(self, center: Point, start: Int, end: Int) -> List<Size> {
  claim result.all_distinct(index => index)
  claim every index in result {
    start <= index < end and index < @points.size and are_within(center, @points[index], @radius)
  }

  claim every index, point in @points {
    if start <= index < end and are_within(center, point, @radius) { result.has(index) }
  }

  cubes = cubes_around(center, @radius)
  var found = List<Size>()
  for at, cube in cubes {
    // What's found so far is the answer for the cubes so far.
    invariant found.all_distinct(index => index)
    invariant every index in found {
      start <= index < end
        and index < @points.size
        and are_within(center, @points[index], @radius)
        and cubes[..at].has(cube_of(@points[index], @radius))
    }

    invariant every index, point in @points {
      if start <= index < end
          and are_within(center, point, @radius)
          and cubes[..at].has(cube_of(point, @radius)) {
        found.has(index)
      }
    }

    members = @cubes.get(cube) else continue
    candidates = between(members, start, end)
    spec before = found
    for done, candidate in candidates {
      invariant found
        == before + candidates[..done].filter(index => are_within(center, @points[index], @radius))

      if are_within(center, @points[candidate], @radius) { found.push(candidate) }
    }
  }

  found
}
