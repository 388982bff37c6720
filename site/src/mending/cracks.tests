import ../testing/files { file_of, hall, hall_with }
import ../testing/findings { described, outcome }
import ../testing/meshes { Turn, add_point, box, placed }
import ../testing/trials { trial }

test "the face with the longer edge gains the corners, in order, and loses its textures" {
  text = hall_with([(10, "f 1/1 2/2 6/3 5/4 # south"), (14, "v 7 0 6\nv 3 0 6\nf 5 10 9 6 7 8")])
  mended = trial(text)
  expect mended.deeds == ["crack: 10 14 15"]
  expect mended.text == text.replace("f 1/1 2/2 6/3 5/4", "f 1 2 6 9 10 5")
  expect outcome(mended.text) == ["Watertight", "480 m³"]
}

test "a corner that's 1.8 mm off the edge is still added" {
  text = hall_with([(14, "v 0.3 0.0018 6\nf 5 9 6 7 8")])
  expect outcome(text)[1].starts_with("Crack") and outcome(trial(text).text)[0] == "Watertight"
}

expect not trial("{hall}\nv 20 0 0\nv 21 0 0\nv 22 0 0\nf 9 10 11").differs

test "a crack that has a seam in it is left as just the seam" {
  text = hall_with([(14, "v 5 0 6\nv 10 0 6\nf 5 9 10 7 8")])
  expect outcome(trial(text).text)[1..].map(said => said.cut(':').0) == ["Seam of duplicate points"]
}

test "a roof whose every edge is cracked stays as a loose sheet, and the hole under it is filled" {
  text = hall_with([(14, "v 5 0 6\nv 10 4 6\nv 5 8 6\nv 0 4 6\nf 5 9 6 10 7 11 8 12")])
  expect described(text)
    == ["Hole: 80 m² open, with a rim of 4 edges and 36 m", "Loose sheet: 80 m²"]
  mended = trial(text)
  expect mended.deeds.size == 1 and mended.text == "{text}\nf 5 6 7 8"
  expect outcome(mended.text)[0] == "Not watertight"
  expect described(mended.text) == ["Loose sheet: 80 m²"]
}

type Wall = Size where 2 <= it <= 4
type Tenths = Int where 1 <= it <= 9

test "corners that the floor or three walls have along the ground leave cracks, which all close" (
  extras: List<(Wall, Tenths, Bool)>,
  turn: Turn,
) {
  var mesh = box(), places = Set<(Size, Int)>()
  for (wall, tenths, is_floors) in extras.sorted_by(extra => extra.1) {
    if places.has((wall, tenths)) { continue }
    places.add((wall, tenths))
    (from, to) = (wall - 2, wall - 1)
    point = mesh.points.size
    add_point(edit mesh, mesh.position(from).mix(mesh.position(to), F64(tenths) / 10.0))
    edit corners = mesh.faces[if is_floors { 0 } else { wall }].corners
    end = corners.find(to) else panic("the face has that corner")
    corners.insert(if is_floors { end + 1 } else { end }, point)
  }

  // Rounding can widen a crack to over 1 mm, and then it's a thin hole, which is filled.
  text = file_of(placed(mesh, turn))
  (found, mended) = (outcome(text), trial(text))
  for (defect, deed) in [("Crack", "crack"), ("Hole", "fill")] {
    expect mended.deeds.count(said => said.starts_with(deed))
      == found.count(said => said.starts_with(defect))
  }

  expect mended.deeds.size == found.count(said => said.has(':'))
  expect outcome(mended.text)[0] == "Watertight"
}
