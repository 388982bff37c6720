import ../rules/mesh { Skipped }
import ../testing/findings { hole_of, without_rims }
import ../testing/meshes { add_box, add_face, at, box, detached, flipped, without }
import ./defect { Kind }

fn summary(report: Report) -> (Verdict, List<Kind>) {
  verdict: Verdict = if report.verdict is :watertight(volume) {
    :watertight(volume.round_to(6))
  } else {
    report.verdict
  }

  (verdict, report.defects.map(found => without_rims(found.kind)))
}

fn written(mesh: Mesh) -> (Verdict, List<Kind>) { summary(Report.as_written(mesh, 0.001)) }

fn joined(mesh: Mesh, reach: F64 = 0.001) -> (Verdict, List<Kind>) {
  summary(Report.joined(mesh, reach, Report.as_written(mesh, reach)))
}

expect written(box()) == (:watertight(30.0), [])
expect written(flipped(box(), [1])) == (:flawed, [:reversed(6.0)])
expect written(flipped(box(), [0, 1, 2, 3, 4, 5])) == (:flawed, [:inside_out])

test "treating points as one closes a seam, but not a hole" {
  expect written(detached(box(), [1])) == (:leaky, [:seam(10.0, 0.0, 4)])
  expect joined(detached(box(), [1])) == (:watertight(30.0), [:joined_seam(10.0, 4)])
  expect joined(without(box(), [1])) == (:leaky, [hole_of(6.0, 10.0)])
}

test "a mesh isn't watertight while one of its lines is unread" {
  skipped = Skipped { line: 77, reason: :too_few_corners }
  mesh = Mesh { ..box(), skipped: [skipped] }
  expect written(mesh) == (:flawed, [:skipped(skipped)])
  expect Report.as_written(mesh, 0.0).defects[0].lines(mesh) == [77]
}

test "a mesh that shrinks to nothing isn't watertight" {
  expect joined(box(), reach: 10.0) == (:leaky, [:vanished])
}

test "a hollow is taken off the volume" {
  var mesh = box()
  add_box(edit mesh, at(0.5, 1, 1), at(1, 1, 2))
  expect written(flipped(mesh, [6, 7, 8, 9, 10, 11])) == (:watertight(28.0), [])
}

// A slab that's 15/1024 m thick, with a hollow that reaches 1 mm through its top.
fn with_wide_hollow(width: F64) -> Mesh {
  var mesh = Mesh {}
  add_box(edit mesh, at(0, 0, 0), at(16, 8, 15.0 / 1024.0))
  add_box(edit mesh, at(0, 0, 0), at(width, 8, 16.0 / 1024.0))
  flipped(mesh, List.filled_by(6, i => Size(6 + i)))
}

test "a hollow that only touches its walls can't leave a volume of zero or less" {
  // It would leave 0 m³, or -0.0625 m³.
  mesh = with_wide_hollow(each(15.0, 15.5))
  expect written(mesh) == (:flawed, [:too_hollow])
  expect Report.as_written(mesh, 0.0).defects[0].lines(mesh) == List.filled_by(6, i => 1007 + i)
}

expect written(with_wide_hollow(14.0)) == (:watertight(0.125), [])

// A box of 1,000 m³, with two hollows that overlap. Each is 8 m by 8 m, and `height` tall.
fn with_two_hollows(height: F64) -> Mesh {
  var mesh = Mesh {}
  add_box(edit mesh, at(0, 0, 0), at(10, 10, 10))
  for low in [0.5, 1.5] { add_box(edit mesh, at(low, low, low), at(8, 8, height)) }
  flipped(mesh, List.filled_by(12, i => Size(6 + i)))
}

test "hollows that overlap leave no total, as written or once they're joined" {
  // They would leave 8 m³, 0 m³ or -24 m³.
  mesh = with_two_hollows(each(7.75, 7.8125, 8.0))
  expect written(mesh) == (:flawed, [:overlap(1, 2)]) and joined(mesh) == written(mesh)
  expect written(detached(mesh, [7])) == (:leaky, [:seam(32.0, 0.0, 4)])
  expect joined(detached(mesh, [7])) == (:flawed, [:overlap(1, 2), :joined_seam(32.0, 4)])
}

test "a face that's given twice crowds each of its edges" {
  var mesh = box()
  add_face(edit mesh, each([5, 6, 7, 4], [7, 6, 5, 4]))
  expect written(mesh)
    == (:leaky, [:repeated, :crowded_edge, :crowded_edge, :crowded_edge, :crowded_edge])
  expect Report.as_written(mesh, 0.0).defects[1].lines(mesh) == [5, 6, 1002, 1003, 1007]
}

test "a building that's in the file twice isn't given twice the volume" {
  var mesh = box()
  add_box(edit mesh, at(0, 0, 0), at(2, 3, 5))
  expect written(mesh) == (:flawed, List.filled(6, Kind.repeated))
}

test "a panel that's 2 mm above the roof isn't a copy of it" {
  var mesh = box()
  add_face(edit mesh, [4, 5, 6, 7])
  expect written(detached(mesh, [6], shift: at(0, 0, 0.002))) == (:leaky, [:sheet(6.0)])
}

test "two closed parts may stand back to back" {
  var mesh = box()
  add_box(edit mesh, at(2, 0, 0), at(1, 3, 5))
  expect written(mesh) == (:watertight(45.0), [])
}

type Pick = Size where it < 24

type Damage =
  | remove(Pick)
  | flip(Pick)
  | detach(Pick)
  | repeat(Pick)
  | rewire(Pick, Pick)
  | add(Pick, Pick, Pick)

fn damaged(steps: [Damage]) -> Mesh {
  var mesh = box()
  add_box(edit mesh, at(2, 0, 0), at(1, 3, 5))
  for step in steps {
    (faces, points) = (mesh.faces.size, mesh.points.size)
    if faces < 2 { break }
    match step {
      :remove(face) => mesh = without(mesh, [face % faces])
      :flip(face) => mesh = flipped(mesh, [face % faces])
      :detach(face) => mesh = detached(mesh, [face % faces])
      :repeat(face) => add_face(edit mesh, copy mesh.faces[face % faces].corners)
      :rewire(face, point) => mesh.faces[face % faces].corners[0] = point % points
      :add(a, b, c) => add_face(edit mesh, [a % points, b % points, c % points])
    }
  }

  mesh
}

test "whatever the damage, each bad edge is listed once, and a bad verdict has a reason" (
  steps: List<Damage>,
) {
  mesh = damaged(steps)
  report = Report.as_written(mesh, 0.001)
  sides = report.model.surface.faces.flatten()
  for side in sides {
    runs = sides.filter(other => other.edge() == side.edge())
    is_bad = runs.size != 2 or runs[0].face == runs[1].face
    listings = report.defects.count(
      found => found.kind is not :one_sided
        and found.sides.any(other => other.edge() == side.edge())
    )
    expect listings == if is_bad { 1 } else { 0 }
  }

  expect report.defects.is_empty() == (report.verdict is :watertight(_))
  expect Report.joined(mesh, 0.001, report).defects.all(found => not found.lines(mesh).is_empty())
}

test "whatever the damage, a shell is just the faces that a chain of edges joins" (
  steps: List<Damage>,
) {
  judged = Model.as_written(damaged(steps))
  sides = judged.surface.faces.flatten()
  for shell in judged.shells {
    var reached: List<Size> = [shell.faces[0]], done = 0
    while done < reached.size {
      edges = judged.surface.faces[reached[done]].map(side => side.edge())
      for side in sides {
        if edges.has(side.edge()) and not reached.has(side.face) { reached.push(side.face) }
      }

      done += 1
    }

    expect reached.sorted() == shell.faces
  }
}
