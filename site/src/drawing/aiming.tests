import ../defects/report { Report }
import ../defects/selection { highlight_of }
import ../rules/boxes { at, block, flipped, moved, without }
import ../rules/mesh { Mesh }
import ./camera { Frame }
import ./finishes { choose_finishes, hang_veils }
import ./painting { find_front_faces, paint }
import ./scene { UpAxis }

// It's smaller than a phone's, so anything that shows here has pixels to spare.
const frame = Frame { width: 240, height: 240 }

// What's drawn once a hole has been picked. `hatched` counts the pixels that its hatching changes.
data Picture { camera: Camera, has_clear_pin: Bool, hatched: Int }

fn Picture.shows_hole(self) -> Bool { @has_clear_pin and @hatched >= 10 }

fn pick(mesh: Mesh, index: Size = 0, from: Camera = Camera {}, up: UpAxis = :z) -> Picture {
  findings = Report.as_written(mesh, 0.001)
  hole = findings.defects[index]
  if hole.kind is not :hole(_, _) { panic("that defect isn't a hole") }
  shown = Scene(mesh, findings.model, up: up)
  camera = aim(from, shown, highlight_of(:defect(index), mesh, findings), false)
  lens = camera.lens(frame)
  front = find_front_faces(shown, lens)
  foot = lens.project(pin_place(hole, shown) else panic("the hole has no pin"))
  is_in_frame = 0.0 < foot.x < F64(frame.width) and 0.0 < foot.y < F64(frame.height)

  finishes = choose_finishes(shown, [])
  bare = paint(shown, lens, front, finishes, [])
  veiled = paint(shown, lens, front, finishes, hang_veils(shown, [hole]))
  var hatched = 0
  for red in 0..bare.size by 4 {
    if veiled[red] != bare[red] { hatched += 1 }
  }

  Picture { camera, has_clear_pin: is_in_frame and front.shows(foot), hatched }
}

// Face 2 is its floor, face 3 is the end wall of its low annex, and face 4 is the annex's roof.
fn house() -> Mesh {
  lying = block([(0, 0), (20, 0), (20, 3), (10, 3), (10, 12), (0, 12)], 8)
  moved(lying, place => at(place.x, 8.0 - place.z, place.y))
}

test "a low annex's missing roof is shown from above, even with a reversed wall on its rim" {
  seen = pick(without(each(house(), flipped(house(), [3])), [4]))
  expect seen.shows_hole() and seen.camera.pitch > 0.0
}

test "a low annex's missing roof is shown from above with Y up" {
  seen = pick(moved(without(house(), [4]), place => at(place.x, place.z, -place.y)), up: :y)
  expect seen.shows_hole() and seen.camera.pitch > 0.0
}

test "a missing floor is shown from below" {
  seen = pick(without(house(), [2]))
  expect seen.shows_hole() and seen.camera.pitch < 0.0
}

test "each inner wall that's missing from an L-shaped block is shown" {
  mesh = block([(0, 0), (20, 0), (20, 6), (6, 6), (6, 20), (0, 20)], 6)
  expect pick(without(mesh, [each(4, 5)])).shows_hole()
}

test "each face that's missing from a U-shaped block is shown" {
  mesh = block([(0, 0), (30, 0), (30, 20), (22, 20), (22, 8), (8, 8), (8, 20), (0, 20)], 6)
  expect pick(without(mesh, [each(0..10)])).shows_hole()
}
