import ../rules/geometry { total_area }
import ../rules/screen { Screen }
import ../rules/triangles { triangulate }
import ../testing/files { file_of }
import ../testing/findings { outcome }
import ../testing/meshes {
  Turn, add_box, add_point, at, floorless_block, floorless_plots, placed, surveyed,
}
import ../testing/trials { copy_of, mend_of, trial }

// The new faces of a mesh's copy.
fn new_faces(mesh: Mesh) -> List<List<Position>> {
  mended = copy_of(mend_of(file_of(mesh)))
  mended.file.mesh.faces[mesh.faces.size..].map(
    face => face.corners.map(point => mended.file.mesh.position(point))
  )
}

fn covers(faces: [List<Position>], spot: Position) -> Bool {
  Screen(faces.flat_map(face => triangulate(face))).is_within(0.01, spot)
}

test "a block with no floor gets one fill, which leaves its courtyard open" {
  floorless = floorless_block()
  mended = trial(file_of(floorless))
  expect mended.deeds is [fill] and fill.starts_with("fill of 576 m²")
  expect outcome(mended.text) == ["Watertight", "5,760 m³"]
  faces = new_faces(floorless)
  expect faces.size == 2 and total_area(faces) == 576.0 and not covers(faces, at(14, 14, 0))
}

test "a courtyard stays open though the block stands on a podium" {
  var mesh = floorless_block()
  add_box(edit mesh, at(2, 2, -3), at(26, 20, 3))
  expect outcome(file_of(mesh)).count(said => said.starts_with("Hole")) == 2
  expect total_area(new_faces(mesh)) == 576.0
  expect outcome(trial(file_of(mesh)).text) == ["Watertight", "7,320 m³"]
}

type Inner = Int where 1 <= it <= 5
type Yards = List<(Inner, Inner)> where it.size <= 14

fn built_round(yards: [(Int, Int)]) -> List<(Int, Int)> {
  List.filled_by(49, i => (i % 7, i / 7)).filter(plot => not yards.has(plot))
}

// Whether one yard goes round some plots and meets itself at a corner. Their rim is then a hole of
// its own inside the block's, so Mend leaves both.
fn has_island(built: [(Int, Int)]) -> Bool {
  built_round(built).any(((x, y)) => {
    var yard: List<(Int, Int)> = [(x, y)], done = 0
    while yard.get(done) is some((u, v)) {
      beside = [(u - 1, v), (u + 1, v), (u, v - 1), (u, v + 1)]
      yard.extend(beside.filter(plot => not built.has(plot) and not yard.has(plot)))
      done += 1
    }

    [x - 1, x + 1].any(u => yard.has((u, y + 1)) and built.has((u, y)) and built.has((x, y + 1)))
  })
}

fn is_left_for_island(mesh: Mesh) -> Bool {
  mend_of(file_of(mesh)).changes.count(change => change.deed == :left_open(:nested)) >= 2
}

test "a missing floor is filled under just the plots that are built on, however it's turned" (
  yards: Yards,
  turn: Turn,
) {
  plots = List.filled_by(49, i => (i % 7, i / 7))
  built = plots.filter(((x, y)) => not yards.any(yard => yard.0 == x and yard.1 == y))
  mesh = placed(floorless_plots(built), turn)
  expect is_left_for_island(mesh) == has_island(built)
  faces = new_faces(mesh)
  for (x, y) in plots {
    spot = surveyed(at(2.0 * F64(x) + 1.0, 3.0 * F64(y) + 1.5, 0), turn)
    if not (has_island(built) and built.has((x, y))) {
      expect covers(faces, spot) == built.has((x, y))
    }
  }

  if has_island(built) { return }
  expect (total_area(faces) - 6.0 * F64(built.size)).abs() < 0.2

  // Where yards touch, the walls have four faces at an edge, and that stays.
  expect outcome(trial(file_of(mesh)).text)[1..]
    .all(said => said.ends_with("m³") or said.starts_with("Edge shared by 4"))
}

test "a floor is filled though yards that touch at their corners go right round a plot" {
  built = built_round([(5, 2), (4, 1), (3, 2), (5, 1), (4, 3)])
  expect total_area(new_faces(floorless_plots(built))) == 6.0 * 44.0
}

type Chance = Int where 0 <= it < 10

test "it's filled however many such rings there are" (chances: [Chance; 25], turn: Turn) {
  // The yards are most of a checkerboard's dark squares, and a few of its light ones.
  yards = List
    .filled_by(25, i => i)
    .filter(i => if i % 2 == 0 { chances[i] < 8 } else { chances[i] == 9 })
    .map(i => (1 + i % 5, 1 + i / 5))
  built = built_round(yards)
  mesh = placed(floorless_plots(built), turn)
  expect is_left_for_island(mesh) == has_island(built)
  if has_island(built) { return }
  expect (total_area(new_faces(mesh)) - 6.0 * F64(built.size)).abs() < 0.2
}

fn area_of(mesh: Mesh, ring: [Size]) -> F64 {
  area_vector(ring.map(point => mesh.position(point))).length()
}

fn rings_of(outlines: [List<(F64, F64)>]) -> (Mesh, List<Ring>) {
  var mesh = Mesh {}, rings = List<Ring>()
  for outline in outlines {
    rings.push(List.filled_by(outline.size, i => Size(mesh.points.size + i)))
    for (x, y) in outline { add_point(edit mesh, at(x, y, 0)) }
  }

  (mesh, rings)
}

type Cell = Int where 0 <= it < 4
type Spokes = List<u8> where 3 <= it.size <= 9

test "star-shaped yards in a triangle are cut round by faces that don't overlap" (
  stars: List<(Cell, Cell, Spokes)>,
  turn: Turn,
) {
  var outlines: List<List<(F64, F64)>> = [[(-20, -10), (150, -10), (-20, 150)]]
  var used = Set<(Int, Int)>()
  for (x, y, spokes) in stars {
    if used.has((x, y)) { continue }
    used.add((x, y))
    outlines.push(List.filled_by(spokes.size, i => {
      (angle, radius) = (tau * F64(i) / F64(spokes.size), 0.2 + F64(spokes[i] % 24) / 5.0)
      (10.0 * F64(x) + radius * angle.cos(), 10.0 * F64(y) + radius * angle.sin())
    }))
  }

  (level, rings) = rings_of(outlines)
  mesh = placed(level, turn)
  faces = faces_between(mesh, rings[0], rings[1..]) else panic("it wasn't cut")
  expect faces.all(face => Set.of(face).size == face.size)
  areas = rings.map(ring => area_of(mesh, ring))
  cut = faces.flat_map(face => triangulate(face.map(point => mesh.position(point))))
  expect (total_area(cut.map(((a, b, c)) => [a, b, c])) - areas[0] + areas[1..].sum()).abs() < 0.1
}
