// Draws houses that stand side by side or on the same plot, each with points of its own. The right
// answers come from counting plots and stories.
import ../defects/defect { Kind }
import ../defects/report { Report }
import ../rules/mesh { Mesh, Position }
import ../testing/files { file_of }
import ../testing/meshes { Turn, add_box, add_face, add_point, at, detached, flipped, placed }
import ../testing/trials { copy_of, mend_of }
import ../wording/defect_words { family_of }

type Column = Int where 0 <= it < 3
type Row = Int where 0 <= it < 2
type Stories = Int where 1 <= it <= 3

// A plot is 4 m by 5 m, and a story is 3 m tall. A house that `is_cut` is written as triangles.
data House { plot: (Column, Row), stories: Stories, is_cut: Bool }
type Houses = List<House> where 1 <= it.size <= 5

const plot_area = 20.0
const story_height = 3.0

fn House.corner(self) -> Position { at(4.0 * F64(@plot.0), 5.0 * F64(@plot.1), 0) }

fn row_of(houses: [House], have_floors: Bool = false) -> Mesh {
  var mesh = Mesh {}
  for house in houses {
    add_box(edit mesh, house.corner(), at(4, 5, story_height * F64(house.stories)))
    faces =
      mesh.faces[mesh.faces.size - if have_floors { 6 } else { 5 }..].map(face => face.corners)
    mesh.faces.truncate(mesh.faces.size - 6)
    for corners in faces {
      if house.is_cut {
        add_face(edit mesh, corners[..3])
        add_face(edit mesh, corners[2..] + corners[..1])
      } else {
        add_face(edit mesh, corners)
      }
    }
  }

  mesh
}

// The space that's under a roof.
fn built_volume(houses: [House]) -> F64 {
  Set.of(houses.map(house => house.plot)).keys().sum(plot => {
    stories = houses.filter(house => house.plot == plot).map(house => house.stories).max() else 0
    plot_area * story_height * F64(stories)
  })
}

fn is_open_plot(kind: Kind) -> Bool { kind is :hole(hole) and (hole.area - plot_area).abs() < 0.02 }

test "each floorless house has its own hole and no seam, whichever way its faces point" (
  houses: Houses,
  reversed: List<u8>,
  turn: Turn?,
) {
  built = placed(row_of(houses), turn)
  mesh = flipped(built, reversed.map(pick => Size(pick) % built.faces.size))
  openings = Report.as_written(mesh, 0.001).defects.filter(found => not found.sides.is_empty())
  expect openings.size == houses.size
  expect openings.all(found => is_open_plot(found.kind) and found.points.size == 4)
}

test "each has its own hole though seams tie it to its neighbors" (houses: Houses, turn: Turn?) {
  built = placed(row_of(houses), turn)
  mesh = detached(built, List.filled_by(built.faces.size, face => Size(face)))
  gaps = Report.as_written(mesh, 0.001).defects.filter(found => family_of(found.kind) == :gap)
  expect gaps.size == houses.size and gaps.all(found => is_open_plot(found.kind))
}

test "a copy's total is the space under the roofs, and houses on their own plots get one" (
  houses: Houses,
  is_joining: Bool,
  turn: Turn?,
) {
  made = mend_of(file_of(placed(row_of(houses), turn)), is_joining: is_joining)
  mended = copy_of(made)
  if mended.findings.verdict is :watertight(total) {
    expect (total - built_volume(houses)).abs() < 0.5
  } else {
    expect is_joining or Set.of(houses.map(house => house.plot)).size < houses.size
  }
}

test "a solid that stands on a house's own floor is never taken off the copy's total" (
  houses: Houses,
  tents: List<u8>,
  turn: Turn?,
) {
  var mesh = row_of(houses, have_floors: true)
  for pick in tents[..min(tents.size, 2)] {
    // A tent is a pyramid that has the four bottom points of its house.
    house = Int(pick) % houses.size
    floor = List.filled_by(4, i => Size(8 * house + i))
    add_point(edit mesh, houses[house].corner() + at(2, 2, 2))
    add_face(edit mesh, floor.reversed())
    for i, corner in floor {
      add_face(edit mesh, [corner, floor[(i + 1) % 4], mesh.points.size - 1])
    }
  }

  made = mend_of(file_of(placed(mesh, turn)), is_joining: each(false, true))
  mended = copy_of(made)
  if mended.findings.verdict is :watertight(total) {
    expect (total - built_volume(houses)).abs() < 0.5
  }
}
