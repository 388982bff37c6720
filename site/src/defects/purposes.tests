import ../rules/mesh { Mesh }
import ../testing/meshes { add_box, at, detached, flipped }

// Each box is inside the one before it, and has six faces.
fn nest(count: Int) -> Mesh {
  var mesh = Mesh {}
  for i in 0..count {
    add_box(edit mesh, at(1, 1, 1) * F64(i), at(2, 2, 2) * F64(count - i))
  }

  mesh
}

fn faces_of(box: Int) -> List<Size> { List.filled_by(6, i => Size(6 * box + i)) }

// The innermost box's purpose, and whether Mend would spare it if it were blamed.
fn innermost(mesh: Mesh) -> (Purpose, Bool) {
  arrangement = Arrangement(mesh, Model.as_written(mesh).surface)
  purposes = find_purposes(arrangement)
  last = purposes.size - 1
  (purposes[last], find_possible_hollows(arrangement, purposes, [last]).has(last))
}

test "a purpose goes by depth, then by loose walls, and by area if the faces disagree" {
  hollow = flipped(nest(2), faces_of(1))
  expect innermost(nest(1)).0 == :solid(:depth)
  expect innermost(nest(2)).0 == :buried
  expect innermost(hollow).0 == :hollow(:depth)
  expect innermost(detached(hollow, faces_of(0))).0 == :hollow(:loose_walls)
  expect innermost(flipped(hollow, [6])).0 == :hollow(:area)
  expect innermost(flipped(nest(2), [6])) == (:solid(:area), false)
}

test "a shell that faces inward is spared in a buried solid, but not in a hollow" {
  island = flipped(nest(3), faces_of(2))
  expect innermost(island) == (:solid(:depth), true)
  expect innermost(flipped(island, faces_of(1))) == (:solid(:depth), false)
}
