// Each mesh here takes a second or two, and would take minutes if the work grew with the square of
// its size. So it's the time limit that these test, as well as the answers.
import math { tau }
import ../rules/mesh { Mesh }
import ../testing/meshes { Turn, add_box, add_face, add_point, at, block, box, detached, placed }
import ./report { Report }

test "a face that's given 40,000 times is listed once" {
  set_time_limit(30s)
  var mesh = box()
  for _ in 1..40_000 { add_face(edit mesh, [4, 5, 6, 7]) }
  defects = Report.as_written(mesh, 0.001).defects
  expect defects.map(found => found.faces.size) == [40_000, 40_001, 40_001, 40_001, 40_001]
}

test "any number of different faces can share an edge, whichever way they run" {
  set_time_limit(30s)
  var mesh = box()
  for i in 0..20_000 {
    tip = mesh.points.size
    add_point(edit mesh, at(1, -1, F64(i)))
    add_face(edit mesh, if i % 2 == 0 { [4, 5, tip] } else { [5, 4, tip] })
  }

  defects = Report.as_written(mesh, 0.001).defects
  expect defects.filter(found => found.kind is :crowded_edge).map(found => found.faces.size)
    == [20_002]
}

// Adds a ring of count² faces, 20 m from its middle to that of its tube.
fn add_ring(edit mesh: Mesh, count: Int, tube_radius: F64) {
  first = mesh.points.size
  for i in 0..count {
    for j in 0..count {
      (around, over) = (F64(i) * tau / F64(count), F64(j) * tau / F64(count))
      radius = 20.0 + tube_radius * over.cos()
      add_point(
        edit mesh,
        at(radius * around.cos(), radius * around.sin(), tube_radius * over.sin()),
      )
      steps = [(0, 0), (1, 0), (1, 1), (0, 1)]
      add_face(
        edit mesh,
        steps.map(((di, dj)) => Size(first + (i + di) % count * count + (j + dj) % count)),
      )
    }
  }
}

type Hollows = many_small | one_in_thick_walls | one_in_thin_walls

test "hollows are found within 10,000 faces, whether those are joined or loose" {
  set_time_limit(30s)
  var mesh = Mesh {}
  add_ring(edit mesh, 100, 8.0)
  match each(Hollows.all) {
    :many_small => for i in 0..2000 {
      around = F64(i) * tau / 2000.0
      add_box(edit mesh, at(20.0 * around.cos(), 20.0 * around.sin(), 0), at(0.02, 0.02, 1))
    }
    :one_in_thick_walls => add_ring(edit mesh, 100, 4.0)
    :one_in_thin_walls => add_ring(edit mesh, 100, 7.9)
  }

  for edit face in mesh.faces[10_000..] { face.corners.reverse() }
  loose = List.filled_by(each(0, 10_000), face => Size(face))
  findings = Report.as_written(detached(mesh, loose), 0.001)
  expect findings.defects.size == min(loose.size, 1)
  expect findings.defects.all(found => found.kind is :seam(_, _, _))
}

// A round tower, 100 m in radius, with a rib at every other corner.
fn ribbed_tower(count: Int) -> Mesh {
  corners = List.filled_by(count, i => {
    (radius, around) = (100.0 + F64(i % 2), F64(i) * tau / F64(count))
    (radius * around.cos(), radius * around.sin())
  })

  block(corners, 30)
}

test "a sound tower of 10,000 walls keeps its total, with a flat roof or a spire" {
  set_time_limit(60s)
  var mesh = ribbed_tower(10_000)
  if each(false, true) {
    add_point(edit mesh, at(0, 0, 90))
    for i in 0..10_000 {
      add_face(edit mesh, [10_000 + i, 10_000 + (i + 1) % 10_000, 20_000])
    }

    _ = mesh.faces.remove(1)
  }

  expect Report.as_written(mesh, 0.001).verdict is :watertight(_)
}

test "3,000 blocks that all touch keep their total" {
  set_time_limit(60s)
  var mesh = Mesh {}
  for i in 0..3000 {
    add_box(edit mesh, at(F64(i % 15), F64(i / 15 % 20), F64(i / 300)), at(1, 1, 1))
  }

  turned = placed(mesh, Turn { bearing: 1, tilt: none, shift: 0 })
  expect Report.as_written(turned, 0.001).verdict is :watertight(total)
    and (total - 3000.0).abs() < 0.5
}

test "a shell whose 900 points are in the wrong order is listed once" {
  set_time_limit(60s)
  var mesh = Mesh {}
  add_ring(edit mesh, 30, 8.0)
  mesh.points = List.filled_by(900, i => mesh.points[i * 377 % 900])
  expect Report.as_written(mesh, 0.001).defects.count(found => found.kind is :crossing(_)) == 1
}
