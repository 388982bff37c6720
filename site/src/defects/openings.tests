import ../rules/model { Model }
import ../rules/twins { find_stand_ins }
import ../testing/files { file_of, source_of }
import ../testing/findings { hole_of, without_rims }
import ../testing/meshes {
  Turn, add_box, add_face, add_point, at, block, box, detached, flipped, floorless_block, placed,
  without,
}
import ./report { Report }

fn find(mesh: Mesh, reach: F64 = 0.001) -> List<Defect> {
  model = Model.as_written(mesh)
  stand_ins = find_stand_ins(mesh, reach)
  openings = Openings(mesh, model.surface, stand_ins)
  openings.real_gaps() + openings.seams()
}

fn kinds(mesh: Mesh, reach: F64 = 0.001) -> List<Kind> {
  find(mesh, reach: reach).map(defect => without_rims(defect.kind))
}

expect kinds(box()).is_empty()

test "a missing lid is a hole, which is blamed on the points and faces round it" {
  mesh = without(box(), [1])
  expect kinds(mesh) == [hole_of(6.0, 10.0)]
  expect find(mesh)[0].lines(mesh) == [5, 6, 7, 8, 1003, 1004, 1005, 1006]
}

test "a reversed face doesn't break the rim that it's on" {
  expect kinds(without(flipped(box(), [each(2..6)]), [1])) == [hole_of(6.0, 10.0)]
}

test "a lid with its own points is a seam, which is blamed on both copies of each" {
  mesh = detached(box(), [1])
  expect kinds(mesh, reach: each(0.0, 0.001)) == [:seam(10.0, 0.0, 4)]
  expect find(mesh)[0].lines(mesh) == [5, 6, 7, 8, 9, 10, 11, 12, 1002, 1003, 1004, 1005, 1006]
}

test "a raised lid is a seam only if it's within reach" {
  mesh = detached(box(), [1], shift: at(0, 0, 0.0625))
  expect kinds(mesh, reach: 0.1) == [:seam(10.0, 0.0625, 4)]
  expect kinds(mesh, reach: 0.05) == [hole_of(6.0, 10.0), :sheet(6.0)]
}

test "a hole is found among faces that all have their own points" {
  mesh = without(detached(box(), [0, 1, 2, 3, 4, 5]), [1])
  expect kinds(mesh) == [hole_of(6.0, 10.0), :seam(30.0, 0.0, 12)]
}

test "an opening isn't a seam just because it rests against a closed neighbor" {
  var mesh = box()
  add_box(edit mesh, at(2, 0, 0), at(1, 3, 5))
  expect kinds(without(mesh, [11])) == [hole_of(15.0, 16.0)]
}

test "a point that only one of two neighbors has makes a crack" {
  var mesh = box()
  add_point(edit mesh, at(0.5, 0, 5))
  mesh.faces[1].corners = [4, 8, 5, 6, 7]
  expect kinds(mesh) == [:crack(4.0)]
}

test "a duplicate point that's just beyond the distance doesn't make a crack" {
  var mesh = box()
  add_point(edit mesh, at(0, 0, 5.0015))
  mesh.faces[1].corners = [8, 5, 6, 7]
  expect kinds(mesh) is [:hole(_)]
  expect kinds(mesh, reach: 0.002) is [:seam(_, _, 1)]
}

test "a slit that's 5 mm wide is a hole, and not a crack" {
  var mesh = box()
  add_point(edit mesh, at(0.5, 0.005, 5))
  mesh.faces[1].corners = [4, 8, 5, 6, 7]
  expect kinds(mesh) is [:hole(found)] and found.area.round_to(6) == 0.005
}

test "a rim that crosses itself is a hole, though its two halves' areas cancel" {
  var mesh = without(box(), [1])
  mesh.points.swap(6, 7)
  expect kinds(mesh) is [:hole(found)] and found.area == 0.0
}

test "a shallow tray has a hole, and isn't a loose sheet" {
  var mesh = Mesh {}
  add_box(edit mesh, at(0, 0, 0), at(2, 3, 0.02))
  expect kinds(without(mesh, [1])) == [hole_of(6.0, 10.0)]
}

test "a face that sticks out from an edge is a flap" {
  var mesh = box()
  add_point(edit mesh, at(0, -1, 5))
  add_point(edit mesh, at(2, -1, 5))
  add_face(edit mesh, [4, 8, 9, 5])
  expect kinds(mesh) == [:flap(4.0)]
}

test "an edge between two copies of a point belongs to their seam" {
  var mesh = box()
  add_point(edit mesh, at(0, 0, 5))
  mesh.faces[1].corners = [4, 8, 5, 6, 7]
  expect kinds(mesh) == [:seam(2.0, 0.0, 1)]
}

type Step = Int where -10 <= it <= 10
type BoxFace = Size where it < 6
type Corner = Size where it < 4

test "a face whose corner is a duplicate has a seam or a hole, however far off that is" (
  face: BoxFace,
  corner: Corner,
  steps: (Step, Step, Step),
) {
  shift = at(F64(steps.0), F64(steps.1), F64(steps.2)) * each(0.00013, 0.0051)
  var mesh = box()
  add_point(edit mesh, mesh.position(mesh.faces[face].corners[corner]) + shift)
  mesh.faces[face].corners[corner] = 8
  reach = each(0.0, 0.001, 0.1)
  expect kinds(mesh, reach: reach) is [kind]
    and if shift.length() <= reach { kind is :seam(_, _, 1) } else { kind is :hole(_) }
}

test "a corner that the next face lacks is a crack, wherever it is and however short the edge" {
  width = each(0.05, 2.0, 40.0)
  var mesh = Mesh {}
  add_box(edit mesh, at(0, 0, 0), at(width, 3, 5))
  add_point(edit mesh, at(width * each(0.03, 0.25, 0.5, 0.97), each(0.0, 0.0005), 5))
  mesh.faces[1].corners = [4, 8, 5, 6, 7]
  expect kinds(mesh) is [:crack(_)]

  // The wall has a corner of its own too, but somewhere else.
  add_point(edit mesh, at(width * 0.7, 0, 5))
  mesh.faces[2].corners = [0, 1, 5, 9, 4]
  expect kinds(mesh) is [:crack(_)]
}

test "two rims are one hole only if they're in the same plane, to within 2 mm" {
  expect kinds(floorless_block(lift: each(-0.002, 0.0, 0.002))) == [hole_of(576.0, 156.0)]
  expect kinds(floorless_block(lift: each(-0.003, 0.003)))
    == [hole_of(720.0, 108.0), hole_of(144.0, 48.0)]
}

test "a hole has its outer rim and then its courtyard's, and is drawn along both" {
  [found] = find(floorless_block()) else panic("there should be one defect")
  :hole(hole) = found.kind else panic("that defect isn't a hole")
  expect hole.rims.map(rim => rim.map(side => side.from).sorted()) == [[0, 1, 2, 3], [4, 5, 6, 7]]
  expect found.sides == hole.rims.flatten()
}

test "a courtyard's seams don't part its rim from the hole" {
  expect kinds(detached(floorless_block(), [4, 5, 6, 7])) is [:hole(found), :seam(_, _, _)]
    and found.area == 576.0
}

test "the rims of two shells are two holes" {
  expect kinds(without(floorless_block(), [8, 9, 10, 11])).count(kind => kind is :hole(_)) == 4
}

test "two rims with a face between them are two holes" {
  flat_ring = without(floorless_block(), [0, 1, 2, 3, 4, 5, 6, 7])
  expect kinds(flat_ring) == [hole_of(720.0, 108.0), hole_of(144.0, 48.0)]

  // One face of the roof dips down to the floor's plane, or through it.
  var dipped = without(floorless_block(), [8])
  add_point(edit dipped, at(15, 4, each(0.0, -1.0)))
  for (from, to) in [(8, 9), (9, 13), (13, 12), (12, 8)] { add_face(edit dipped, [from, to, 16]) }
  expect kinds(dipped) == [hole_of(720.0, 108.0), hole_of(144.0, 48.0)]
}

test "another shell's face can be between two rims, but not if it's in the courtyard" {
  var mesh = floorless_block()
  add_box(edit mesh, at(8, 8, 0), at(2, 2, 2))
  expect kinds(mesh) == [hole_of(576.0, 156.0)]
  add_box(edit mesh, at(2, 2, 0), at(2, 2, 2))
  expect kinds(mesh) == [hole_of(720.0, 108.0), hole_of(144.0, 48.0)]
}

test "a tower that stands in the courtyard has a hole of its own" {
  var mesh = without(floorless_block(), [8])
  add_box(edit mesh, at(12, 12, 0), at(2, 3, 12))
  mesh = without(mesh, [11, 12])

  // A bridge joins its top to the roof's missing face.
  for i, corner in [Size(8), 9, 13, 12] {
    add_face(edit mesh, [corner, [Size(9), 13, 12, 8][i], 20 + (i + 1) % 4, 20 + i])
  }

  expect kinds(mesh) == [hole_of(576.0, 156.0), hole_of(6.0, 10.0)]
}

test "the sharp edge of a wedge is a seam, unless its faces touch all the way" (turn: Turn?) {
  (thickness, is_seam) = each((1.0, true), (0.01, true), (0.001, false))
  wedge = without(block([(0, 0), (9, 0), (9, thickness)], 4), [0, 1, 3])
  mesh = detached(flipped(wedge, each([], [0])), [0])
  found = kinds(placed(mesh, turn))
  expect found.any(kind => kind is :seam(_, _, _)) == is_seam
}

test "faces that meet in one plane have a seam, though one bends back round the other" {
  var mesh = Mesh {}
  hook: List<(F64, F64)> = [(0, 0), (1, 0), (1, 1), (-1, 1), (-1, -9), (-0.5, -9), (-0.5, 0)]
  for (x, y) in hook + [(0, 0), (0, -8), (1, -8), (1, 0)] { add_point(edit mesh, at(x, y, 0)) }
  add_face(edit mesh, [0, 1, 2, 3, 4, 5, 6])
  add_face(edit mesh, [7, 8, 9, 10])
  expect kinds(mesh).has(:seam(1.0, 0.0, 2))
}

test "the rim of a plate that's 1 mm thick has seams" {
  var plate = Mesh {}
  add_box(edit plate, at(0, 0, 0), at(2, 3, 0.001))
  expect kinds(detached(plate, [2]), reach: 0.0) is [:seam(_, _, 4)]
}

test "two edges that lie together, and go round nothing, are a free edge and not a hole" {
  wedge = detached(block([(0, 0), (9, 0), (9, 0.001)], 4), [2])
  expect kinds(wedge, reach: 0.0) is [:flap(length), :seam(_, _, _)] and length == 8.0
}

test "a wall lies on its copy though nearly all of its corners are along the ground" {
  var mesh = Mesh {}
  count = each(3, 40, 101, 102, 103)
  for height in [6.0, 5.0] {
    first = mesh.points.size
    for i in 0..count { add_point(edit mesh, at(F64(i), 0, 0)) }
    add_point(edit mesh, at(1, 0, height))
    add_face(edit mesh, List.filled_by(count + 1, i => Size(first + i)))
  }

  expect kinds(mesh) is [:sheet(_), :sheet(_)]
}

test "a drawback outweighs all the lesser ones together, whichever way the two rims swerve" {
  for i, drawback in Drawback.all {
    expect drawback.weight() - 1.0 > Drawback.all[..i].sum(lesser => lesser.weight()) + 1.0
  }
}

test "rounding doesn't choose between walls that are in line, where a rim leaves its own points" {
  // These floorless houses stand askew, and some of them on each other's ground.
  houses = [
    without(block([(0.8, 9.4), (3.2, 12.6), (-0.8, 15.6), (-3.2, 12.4)], 3), [0]),
    without(flipped(block([(2.4, 3.2), (4.8, 6.4), (-3.2, 12.4), (-5.6, 9.2)], 3), [4]), [0, 1]),
    without(block([(0.8, 9.4), (5.6, 15.8), (1.6, 18.8), (-3.2, 12.4)], 6), [0]),
    without(block([(0, 0), (0.8, 9.4), (-4, 3)], 6), [0]),
    without(block([(0, 0), (-1.6, 6.2), (-4, 3)], 6), [0]),
  ]

  mesh = source_of(houses.map(house => file_of(house)).join("\n")).mesh
  joined = Report.joined(mesh, 0.001, Report.as_written(mesh, 0.001))
  holes = joined.defects.filter(found => found.kind is :hole(_))
  expect holes.map(found => found.sides.size) == [4, 4, 6, 4]
}
