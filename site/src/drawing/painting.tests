import ../defects/report { Report }
import ../rules/mesh { Mesh }
import ../rules/model { Model }
import ../testing/meshes { at, box, flipped, without }
import ./camera { Camera, Frame }
import ./finishes { choose_finishes, hang_veils }
import ./strokes { stroke }

// It looks straight at a box's south wall, which is face 2.
fn level_lens() -> Lens {
  Camera { yaw: 0.0, pitch: 0.0 }.lens(Frame { width: 100, height: 100 })
}

fn middle_pixel(mesh: Mesh) -> (Int, Int, Int) {
  checked = Report.as_written(mesh, 0.0)
  shown = Scene(mesh, checked.model)
  front = find_front_faces(shown, level_lens())
  pixels = paint(
    shown,
    level_lens(),
    front,
    choose_finishes(shown, checked.defects),
    hang_veils(shown, checked.defects),
  )
  first = 4 * (50 * 100 + 50)
  (pixels[first], pixels[first + 1], pixels[first + 2])
}

test "a sound wall is pale, whatever is wrong behind it" {
  (red, green, blue) = middle_pixel(each(box(), flipped(box(), [4]), without(box(), [4])))
  expect red > 200 and green > 200 and blue > 200
}

test "a reversed wall is amber" {
  (red, green, blue) = middle_pixel(flipped(box(), [2]))
  expect red > green > 2 * blue
}

test "a missing wall is red" {
  (red, green, blue) = middle_pixel(without(box(), [2]))
  expect red > green + 60 and red > blue + 60
}

test "a line that passes behind a box is hidden for just its width, and is cut off at the frame" {
  front = find_front_faces(Scene(box(), Model.as_written(box())), level_lens())
  drawn = stroke([(at(-50, 2, 0), at(50, 2, 0))], level_lens(), front)

  // The box's diagonal of √38 m takes 94 pixels, so its 2 m go from 34.8 to 65.2.
  expect drawn.visible == "M0 50L36 50M64 50L100 50"
  expect drawn.hidden == "M36 50L64 50"
}

test "a floor isn't mistaken for the shadow that lies in the same plane" {
  floor = without(box(), [1, 2, 3, 4, 5])
  shown = Scene(floor, Model.as_written(floor))
  above = Camera {}.lens(Frame { width: 100, height: 100 })
  pixels = paint(shown, above, find_front_faces(shown, above), choose_finishes(shown, []), [])
  expect pixels[4 * (50 * 100 + 50) + 3] == 255
}
