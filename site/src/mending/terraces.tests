// Draws houses that stand side by side or on the same plot, each with points of its own. The right
// answers come from counting plots and stories.
import ../defects/defect { Kind }
import ../defects/report { Report }
import ../rules/boxes { Turn, add_box, add_face, at, detached, flipped, moved, surveyed }
import ../rules/mesh { Mesh }
import ../samples/files { file_of }
import ../wording/defect_words { family_of }
import ./trials { mend_of }

type Column = Int where 0 <= it < 3
type Row = Int where 0 <= it < 2
type Stories = Int where 1 <= it <= 3

// A plot is 4 m by 5 m, and a story is 3 m tall. A house that `is_cut` is written as triangles.
data House { plot: (Column, Row), stories: Stories, is_cut: Bool }
type Houses = List<House> where 1 <= it.size <= 5

const plot_area = 20.0
const story_height = 3.0

fn floorless(houses: [House], turn: Turn?) -> Mesh {
  var mesh = Mesh {}
  for house in houses {
    low = at(4.0 * F64(house.plot.0), 5.0 * F64(house.plot.1), 0)
    add_box(edit mesh, low, at(4, 5, story_height * F64(house.stories)))
    faces = mesh.faces[mesh.faces.size - 5..].map(face => face.corners)
    mesh.faces.truncate(mesh.faces.size - 6)
    for corners in faces {
      if house.is_cut {
        add_face(edit mesh, corners[..3])
        add_face(edit mesh, corners[2..] + corners[..1])
      } else {
        add_face(edit mesh, corners)
      }
    }
  }

  if turn is some(how) { moved(mesh, place => surveyed(place, how)) } else { mesh }
}

// The space that's under a roof.
fn built_volume(houses: [House]) -> F64 {
  Set.of(houses.map(house => house.plot)).keys().sum(plot => {
    stories = houses.filter(house => house.plot == plot).map(house => house.stories).max() else 0
    plot_area * story_height * F64(stories)
  })
}

fn is_open_plot(kind: Kind) -> Bool { kind is :hole(area, _) and (area - plot_area).abs() < 0.02 }

test "each floorless house has its own hole and no seam, whichever way its faces point" (
  houses: Houses,
  reversed: List<u8>,
  turn: Turn?,
) {
  built = floorless(houses, turn)
  mesh = flipped(built, reversed.map(pick => Size(pick) % built.faces.size))
  openings = Report.as_written(mesh, 0.001).defects.filter(found => not found.sides.is_empty())
  expect openings.size == houses.size
  expect openings.all(found => is_open_plot(found.kind) and found.points.size == 4)
}

test "each has its own hole though seams tie it to its neighbors" (houses: Houses, turn: Turn?) {
  built = floorless(houses, turn)
  mesh = detached(built, List.filled_by(built.faces.size, face => Size(face)))
  gaps = Report.as_written(mesh, 0.001).defects.filter(found => family_of(found.kind) == :gap)
  expect gaps.size == houses.size and gaps.all(found => is_open_plot(found.kind))
}

test "a copy's total is the space under the roofs, and houses on their own plots get one" (
  houses: Houses,
  is_joining: Bool,
  turn: Turn?,
) {
  made = mend_of(file_of(floorless(houses, turn)), is_joining: is_joining)
  :ready(mended) = made.proposal else panic("there's no copy")
  if mended.findings.verdict is :watertight(total) {
    expect (total - built_volume(houses)).abs() < 0.5
  } else {
    expect is_joining or Set.of(houses.map(house => house.plot)).size < houses.size
  }
}
