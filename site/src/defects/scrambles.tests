// Files whose points are in no order, and whose numbers are then put out by one. It's the time
// limits that these test, as well as the answers.
import ../parts/parts { find_parts }
import ../reading/source { Source }
import ../rules/allowance { Allowance }
import ../rules/crossings { find_crossing_faces }
import ../rules/mesh { Mesh }
import ../rules/model { Model }
import ../testing/files { box_from, file_of, scrambled_file, source_of }
import ../testing/findings { outcome }
import ../testing/meshes { add_tiled_cube, at, tiled_cube, without }
import ../testing/trials { copy_of, mend_of }
import ./defect { Defect }
import ./report { Report }

test "a large cube with one extra point line is found to be tangled, and is mended, in seconds" {
  set_time_limit(60s)
  (size, total) = each((20, "8,000 m³"), (40, "64,000 m³"))
  expect outcome(scrambled_file(tiled_cube(size))) == ["Watertight", total]
  text = scrambled_file(tiled_cube(size), doubled: 0)
  said = outcome(text)
  expect said[0] == "Closed, but faulty"
  expect said.count(line => line.starts_with("Faces cut through each other")) == 1
  expect mend_of(text).mended()?.findings.verdict == :flawed
}

// Each has about 9,600 triangles.
table Layout | count: Int | size: Int {
  one_shell  | 1          | 28
  two_shells | 2          | 20
  a_street   | 32         | 5
  a_town     | 800        | 1
}

type Damage = whole | faces_missing | face_reversed | only_late_points

test "however a tangled file is built or damaged, it's judged and mended quickly, and has no total" {
  set_time_limit(60s)
  layout = each(Layout.all)
  var mesh = Mesh {}
  for i in 0..layout.count {
    add_tiled_cube(edit mesh, at(F64(i % 30), F64(i / 30), 0) * F64(layout.size + 2), layout.size)
  }

  damage = each(Damage.all)
  if damage == :faces_missing { mesh = without(mesh, List.filled_by(150, i => Size(60 * i))) }
  if damage == :face_reversed { mesh.faces[0].corners.reverse() }
  doubled = if damage == :only_late_points { mesh.points.size * 9 / 10 } else { 0 }
  mended = copy_of(mend_of(scrambled_file(mesh, doubled: doubled)))
  expect mended.findings.verdict == :flawed

  // A tangle is folded somewhere, so its reversed face stays, and it has no volume to search.
  is_searched = damage != :face_reversed or layout.count > 1
  expect mended.findings.defects.any(found => found.kind is :crossing(_)) == is_searched
}

fn crossings_in(text: Str) -> List<Defect> {
  mesh = source_of(text).mesh
  Report.as_written(mesh, 0.001).defects.filter(found => found.kind is :crossing(_))
}

test "a small tangled file keeps its full list, and a larger one says that it may not have" {
  set_time_limit(60s)
  expect crossings_in(scrambled_file(tiled_cube(10), doubled: 0)) is [found]
    and not found.is_cut_short
    and found.faces.size > 1190
  expect crossings_in(scrambled_file(tiled_cube(16), doubled: 0)) is [found] and found.is_cut_short
}

test "one stray point in a large file has all its faces listed" {
  set_time_limit(60s)
  var mesh = tiled_cube(30)
  stray =
    mesh.points.find_where(point => point.position == at(5, 5, 30)) else panic("no such point")
  mesh.points[stray].position = at(5.3, 5.1, -2)
  [found] = crossings_in(file_of(mesh)) else panic("there should be one")
  expect not found.is_cut_short
  for face, each in mesh.faces {
    if each.corners.has(stray) { expect found.faces.has(face) }
  }
}

type Strays = List<(u8, u8, u8, u8)> where it.size <= 4

test "with any allowance, a search blames only what a full one does, and something if that does" (
  strays: Strays,
  steps: u16,
) {
  var mesh = tiled_cube(3)
  for (pick, x, y, z) in strays {
    place = at(F64(x % 10), F64(y % 10), F64(z % 10)) / 2.0 - at(1, 1, 1)
    mesh.points[Int(pick) % mesh.points.size].position = place
  }

  outlines = Model.as_written(mesh).surface.faces
  full = find_crossing_faces(mesh, outlines, false, Allowance(1_000_000_000_000))
  hurried = find_crossing_faces(mesh, outlines, false, Allowance(each(0, Int(steps))))
  expect not full.is_cut_short and hurried.faces.is_empty() == full.faces.is_empty()
  expect hurried.faces.all(face => full.faces.has(face))
  expect hurried.is_cut_short or hurried.faces == full.faces
}

// A cube, many of whose points have changed places, and a sound one that it cuts through. Their
// overlap takes up the whole allowance.
fn knot() -> Text {
  var mesh = tiled_cube(20)
  last = mesh.points.size - 1
  for i in 0..200 { mesh.points.swap(i, last - i * 7) }
  add_tiled_cube(edit mesh, at(5, 5, 5), 10)
  file_of(mesh)
}

test "a hollow isn't turned because the walls round it weren't searched" {
  set_time_limit(60s)

  // One corner of the house's roof is under its floor.
  house = box_from(at(30, 0, 0), at(40, 8, 6)).replace("v 40 8 6", "v 39 7 -1")
  text = "{house}\n{box_from(at(30.5, 0.5, 0.5), at(31, 1, 1), is_hollow: true)}"
  expect mend_of(text).changes.is_empty()
  made = mend_of("{knot()}\n{text}")
  expect made.changes.map(change => change.deed) == [:spared] and not made.differs
  expect crossings_in("{knot()}\n{text}").map(found => found.is_cut_short) == [true, true]
}

test "sound parts beside a tangled one keep their figures and their marks" {
  set_time_limit(60s)
  text = [
    "o Knot",
    knot(),
    "o House",
    box_from(at(30, 0, 0), at(40, 8, 6)),
    box_from(at(32, 2, 2), at(34, 4, 4), is_hollow: true),
    "o Annex",
    box_from(at(39, 2, 1), at(44, 6, 3)),
  ].join("\n")
  opened = Source.read("test", text)
  findings = Report.as_written(opened.mesh, 0.001)
  expect findings.defects
      .filter(found => found.kind is :overlap(_, _))
      .map(found => found.is_cut_short)
    == [true, false]
  expect find_parts(opened, findings).map(part => part.figure)
    == [:withheld(:defect), :given(472.0, true), :given(40.0, true)]
}
