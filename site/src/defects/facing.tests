import ../rules/model { Model }
import ../testing/meshes {
  add_box, add_face, add_point, at, block, box, detached, flipped, without,
}
import ./defect { Kind }
import ./purposes { find_purposes }

const whole_box: List<Size> = [0, 1, 2, 3, 4, 5]
const second_box: List<Size> = [6, 7, 8, 9, 10, 11]

fn find(mesh: Mesh) -> List<(Kind, List<Size>)> {
  surface = Model.as_written(mesh).surface
  arrangement = Arrangement(mesh, surface)
  find_facing_defects(mesh, surface, arrangement, find_purposes(arrangement))
    .map(found => (found.kind, found.faces))
}

expect find(box()).is_empty()
expect find(flipped(box(), whole_box)) == [(:inside_out, whole_box)]

test "the faces that are blamed are those that were turned, even if most of them were" {
  choice = each(1..63)
  turned = whole_box.filter(face => (choice >> face) & 1 == 1)
  expect find(flipped(box(), turned)).flat_map(((_, faces)) => faces).sorted() == turned
}

test "reversed faces are listed together if they touch" {
  expect find(flipped(box(), [2, 3])) == [(:reversed(25.0), [2, 3])]
  expect find(flipped(box(), [2, 4])) == [(:reversed(10.0), [2]), (:reversed(10.0), [4])]
}

test "a reversed roof is blamed in a shed with no floor, though it's most of the area" {
  var shed = Mesh {}
  add_box(edit shed, at(0, 0, 0), at(50, 50, 3))
  expect find(without(flipped(shed, [1]), [0])) == [(:reversed(2500.0), [0])]
}

test "walls that agree aren't blamed for facing a courtyard" {
  expect find(without(flipped(box(), whole_box), [0, 1])).is_empty()
}

test "in a flat wall, the smaller part is blamed" {
  var wall = Mesh {}
  for x in [0.0, 1.0, 4.0] {
    for z in [0.0, 1.0] { add_point(edit wall, at(x, 0, z)) }
  }

  add_face(edit wall, [0, 1, 3, 2])
  add_face(edit wall, [2, 4, 5, 3])
  expect find(wall) == [(:reversed(1.0), [0])]
}

test "a shell inside another should face inward" {
  var mesh = box()
  add_box(edit mesh, at(0.5, 1, 1), at(1, 1, 1))
  expect find(mesh) == [(:buried, second_box)]
  expect find(flipped(mesh, second_box)).is_empty()
  expect find(flipped(mesh, second_box[1..])) == [(:reversed(1.0), [6])]
}

test "seams in the outer walls don't make a hollow look inside out" {
  var mesh = box()
  add_box(edit mesh, at(0.5, 1, 1), at(1, 1, 1))
  seamed = detached(mesh, whole_box[..each(0..=6)])
  expect find(flipped(seamed, second_box)).is_empty()
  expect find(flipped(seamed, second_box[1..])) == [(:reversed(1.0), [6])]
}

test "a shell beside walls with seams is still inside out" {
  var mesh = box()
  add_box(edit mesh, at(2.5, 1, 1), at(1, 1, 1))
  expect find(flipped(detached(mesh, whole_box), second_box)) == [(:inside_out, second_box)]
}

test "a solid may stand in a hollow" {
  var mesh = box()
  add_box(edit mesh, at(0.5, 1, 1), at(1, 1, 1))
  add_box(edit mesh, at(0.75, 1.25, 1.25), at(0.5, 0.5, 0.5))
  expect find(flipped(detached(mesh, whole_box[..each(0, 6)]), second_box)).is_empty()
}

test "a shell that only stands within another's bounds isn't inside it" {
  var mesh = Mesh {}
  for corner in [at(0, 0, 0), at(9, 0, 0), at(0, 9, 0), at(0, 0, 9)] {
    add_point(edit mesh, corner)
  }

  for (a, b, c) in [(0, 2, 1), (0, 1, 3), (0, 3, 2), (1, 2, 3)] { add_face(edit mesh, [a, b, c]) }
  add_box(edit mesh, at(6, 6, 6), at(1, 1, 1))
  expect find(mesh).is_empty()
}

test "a chimney that's partly sunk into a building isn't inside it" {
  var mesh = box()
  add_box(edit mesh, at(0.5, 1, 4.5), at(1, 1, 2))
  outer = detached(mesh, whole_box[..each(0, 6)])
  expect find(outer).is_empty()
  expect find(flipped(outer, second_box)) == [(:inside_out, second_box)]
}

test "a bridge isn't inside the wings that all its corners touch" {
  var mesh = block([(0, 0), (9, 0), (9, 6), (6, 6), (6, 2), (3, 2), (3, 6), (0, 6)], 8.0)
  add_box(edit mesh, at(3, 4, 3), at(3, 1, 2))
  expect find(mesh).is_empty()
}

test "a balcony that's sunk into a courtyard's wall isn't inside the building" {
  var mesh = block([(0, 0), (9, 0), (9, 6), (6, 6), (6, 2), (3, 2), (3, 6), (0, 6)], 8.0)
  add_box(edit mesh, at(2.5, 4, 3), at(2, 1, 1))
  expect find(mesh).is_empty()
}

test "a bridge that's sunk into both wings is neither a hollow nor buried" {
  var mesh = block([(0, 0), (9, 0), (9, 6), (6, 6), (6, 2), (3, 2), (3, 6), (0, 6)], 8.0)
  add_box(edit mesh, at(2.9, 4, 3), at(3.2, 1, 2))
  bridge = whole_box.map(face => Size(face + 10))
  expect find(flipped(mesh, bridge)) == [(:inside_out, bridge)]
  expect find(mesh).is_empty()
}

test "a shell isn't inside another whose roof dips through the middle of its own" {
  var mesh = box()
  add_box(edit mesh, at(0.1, 0.1, 0.5), at(1.8, 2.8, 1.5))
  tip_height = each(1.9, 2.1)
  add_point(edit mesh, at(0.4, 1.5, tip_height))
  mesh.faces[1].corners = [7, 4, 16]
  for corner in [4, 5, 6] { add_face(edit mesh, [corner, corner + 1, 16]) }
  expect find(mesh) == if tip_height < 2.0 { [] } else { [(:buried, second_box)] }
}

test "a kiosk or a thin sign in a courtyard isn't inside walls that are whole or loose" {
  var mesh = block([(0, 0), (9, 0), (9, 6), (6, 6), (6, 2), (3, 2), (3, 6), (0, 6)], 8.0)
  add_box(edit mesh, at(3, 2, 0), each(at(1, 1, 2), at(0.001, 1, 2)))
  loose: List<Size> = each([], [1], [5, 6, 7], [0, 1, 2, 3, 4, 5, 6, 7, 8, 9])
  added = whole_box.map(face => Size(face + 10))
  expect find(detached(mesh, loose)).is_empty()
  expect find(flipped(detached(mesh, loose), added)) == [(:inside_out, added)]
}

test "a solid that stands on the floor of another is inside it" {
  var mesh = box()
  add_box(edit mesh, at(0.5, 1, 0), at(1, 1, 2))
  expect find(mesh) == [(:buried, second_box)]
  expect find(flipped(mesh, second_box)).is_empty()
}

test "a second copy of a building is inside the first, though it's 0.5 mm off" {
  var mesh = box()
  add_box(edit mesh, at(0.0005, 0, 0), at(2, 3, 5))
  expect find(mesh) == [(:buried, second_box)]
  expect find(flipped(mesh, second_box)) == [(:inside_out, second_box)]
}

test "no hollow is blamed for seams, however many there are, or if a loose wall is reversed" {
  var mesh = box()
  count = each(1, 17)
  for i in 0..count {
    add_box(edit mesh, at(0.5, 1, 0.25 + F64(i) / 4.0), at(1, 1, 0.125))
  }

  hollow = flipped(mesh, List.filled_by(6 * count, face => Size(face + 6)))
  expect find(flipped(detached(hollow, whole_box), whole_box[3..each(3, 4)])).is_empty()
}

test "a canopy that's 2 mm thick still holds something" {
  var canopy = Mesh {}
  add_box(edit canopy, at(0, 0, 0), at(20, 20, 0.002))
  expect find(canopy).is_empty()
}

test "a Möbius strip is one-sided, and has no face to blame" {
  var strip = without(box(), [0, 1, 5])
  add_face(edit strip, [3, 4, 0, 7])
  expect find(strip).map(((kind, _)) => kind) == [:one_sided]
}

test "two faces back to back hold nothing" {
  var sign = without(box(), [1, 2, 3, 4, 5])
  add_face(edit sign, [0, 1, 2, 3])
  expect find(sign) == [(:flat, [0, 1])]
}
