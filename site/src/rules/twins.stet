// Finds the points that are so near each other that they may be meant as one.
import extra/space/grid
import ./mesh { Mesh, Position }
import ./sides { Ring, tidy_ring, goes_somewhere, has_three_points, steps_round }

const smallest_cell = 0.01

fn is_within(a: Position, b: Position, reach: F64) -> Bool {
  claim result == (distance_between(a, b) <= reach)

  (a - b).length() <= reach
}

// This is written out from the coordinates, so that the claims share no arithmetic with the code.
spec fn distance_between(a: Position, b: Position) -> F64 {
  (x, y, z) = (a.x - b.x, a.y - b.y, a.z - b.z)
  (x * x + y * y + z * z).sqrt()
}

// Rounding can't make a distant point seem near. No coordinate beyond 1.0e12 is read from a file.
pub proof fn nearby_is_near_on_each_axis(a: Position, b: Position, reach: F64) {
  require a.x.abs() <= 1.0e12, a.y.abs() <= 1.0e12, a.z.abs() <= 1.0e12
  require b.x.abs() <= 1.0e12, b.y.abs() <= 1.0e12, b.z.abs() <= 1.0e12
  require 0.0 <= reach <= 1.0, distance_between(a, b) <= reach

  spec limit = reach + 1.0e-6
  claim (a.x - b.x).abs() <= limit, (a.y - b.y).abs() <= limit, (a.z - b.z).abs() <= limit

  spec x = a.x - b.x
  spec y = a.y - b.y
  spec z = a.z - b.z
  spec square = x * x + y * y + z * z
  prove x * x <= square and y * y <= square and z * z <= square
  root_bounds(x, square, reach)
  root_bounds(y, square, reach)
  root_bounds(z, square, reach)
}

proof fn root_bounds(x: F64, square: F64, reach: F64) {
  require x * x <= square, square.sqrt() <= reach, 0.0 <= reach <= 1.0
  claim x.abs() <= reach + 1.0e-6

  spec limit = reach + 1.0e-6
  prove square < limit * limit
}

// Returns each point's stand-in: the earliest point within reach that stands for itself. Nearness
// isn't passed along, so a row of close points can't shrink into one.
pub fn find_stand_ins(mesh: Mesh, reach: F64) -> List<Size> {
  claim are_fair(mesh, reach, result)

  var nearby = grid.new(max(reach, smallest_cell)), candidates = List<Int>()
  nearby.rebuild(mesh.points.map(point => point.position))
  is_used = find_used(mesh)
  var stand_ins = List.filled_by(mesh.points.size, point => Size(point))
  for leader, point in mesh.points {
    invariant are_fair(mesh, reach, stand_ins)

    if stand_ins[leader] != leader or not is_used[leader] { continue }
    nearby.query_radius(point.position, reach, edit candidates)
    for twin in candidates {
      invariant are_fair(mesh, reach, stand_ins) and stand_ins[leader] == leader
      invariant every other, stand_in in stand_ins { stand_in == other or stand_in <= leader }

      is_free = twin > leader and stand_ins[twin] == twin and is_used[twin]
      if is_free and is_within(mesh.points[twin].position, point.position, reach) {
        stand_ins[twin] = leader
      }
    }
  }

  stand_ins
}

// No point moves further than `reach`, and no stand-in moves at all.
pub spec fn are_fair(mesh: Mesh, reach: F64, stand_ins: [Size]) -> Bool {
  stand_ins.size == mesh.points.size and every point, stand_in in stand_ins {
    stand_in <= point
      and stand_ins[stand_in] == stand_in
      and (stand_in == point
        or distance_between(mesh.points[point].position, mesh.points[stand_in].position) <= reach)
  }
}

// A point that no face uses isn't part of the building, so it has no twins.
fn find_used(mesh: Mesh) -> List<Bool> {
  var is_used = List.filled(mesh.points.size, false)
  for face in mesh.faces {
    for corner in face.corners { is_used[corner] = true }
  }

  is_used
}

// A face's ring with stand-ins for its corners. It's empty if fewer than three are left.
pub fn joined_ring(corners: [Size], stand_ins: [Size]) -> Ring {
  claim is_rebuilt_from(corners, stand_ins, steps_round(result))

  tidy_ring(corners.map(corner => stand_ins[corner])) else []
}

// The steps go round the corners' stand-ins in order, leaving out only those that go nowhere. There
// are none at all just if fewer than three different points are left.
pub spec fn is_rebuilt_from(corners: [Size], stand_ins: [Size], steps: [(Size, Size)]) -> Bool {
  if any corner in corners { corner >= stand_ins.size } { return false }
  moved = corners.map(corner => stand_ins[corner])
  if has_three_points(moved) {
    steps == steps_round(moved).filter(goes_somewhere)
  } else {
    steps.is_empty()
  }
}
