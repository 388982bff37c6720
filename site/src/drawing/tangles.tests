// Takes files of tangled faces and extreme sizes through all that the page works out for them.
import ../defects/report { Report }
import ../defects/selection { annotate, highlight_of }
import ../reading/source { Source }
import ../rules/mesh { Mesh }
import ../testing/meshes { Turn, add_box, at, placed }
import ../wording/written_report { write_report }
import ./aiming { aim_at_defect, pin_place }
import ./camera { Camera, Frame }
import ./finishes { choose_finishes, hang_veils }
import ./ground { grid_lines }
import ./painting { find_front_faces, paint }
import ./scene { Scene }
import ./strokes { stroke }

table Length | meters: F64 {
  one        | 1.0
  two        | 2.0
  zero       | 0.0
  hair       | 0.0005
  speck      | 1.0e-12
  tiny       | 1.0e-160
  huge       | 1.0e12
  negative   | -1.0e12
}

type Place = (Length, Length, Length)

// It begins with a pouch of two faces, whose mouth is a slit. Other faces go anywhere.
data Tangle { pouch: Length, points: List<Place>, faces: List<(u8, u8, u8, u8?)> }

fn Tangle.text(self) -> Text {
  size = @pouch.meters
  var text = "v 0 0 0\nv {size} 0 0\nv 0 0 {size}\nv {size * 0.5} 0 0\nv {size * 0.51} 0 0\n"
  text.add("f 1 4 2 3\nf 3 2 5 1\n")
  for (x, y, z) in @points { text.add("v {x.meters} {y.meters} {z.meters}\n") }
  for (a, b, c, d) in @faces {
    numbers = [a, b, c, d else a].map(pick => "{Int(pick) % (@points.size + 5) + 1}")
    text.add("f {numbers.join(" ")}\n")
  }

  text
}

test "whatever a file holds, each of its defects can be worded, picked and drawn" (
  tangle: Tangle,
  is_joining: Bool,
  is_apart: Bool,
) {
  set_time_limit(120s)
  reach = each(0.0, 0.001)
  opened = Source.read("tangle", tangle.text())
  written = Report.as_written(opened.mesh, reach)
  findings = if is_joining { Report.joined(opened.mesh, reach, written) } else { written }
  expect not write_report(opened, findings, written, reach).contains("NaN")
  expect annotate(opened.lines.size, opened.mesh, findings).size == opened.lines.size

  shown = Scene(opened.mesh, findings.model, spread: if is_apart { 1.0 } else { 0.0 })
  finishes = choose_finishes(shown, findings.defects)
  frame = Frame { width: 20, height: 20 }
  for index, found in findings.defects {
    lit = highlight_of(:defect(index), opened.mesh, findings, [])
    expect not lit.lines.is_empty() and pin_place(found, shown)?.is_finite() != false
    camera = aim_at_defect(Camera {}, frame, shown, found, lit, findings.defects).camera
    expect (camera.yaw + camera.pitch + camera.zoom).is_finite() and camera.target.is_finite()
    lens = camera.lens(frame)
    front = find_front_faces(shown, lens)
    expect paint(shown, lens, front, finishes, hang_veils(shown, [found])).size == 20 * 20 * 4
    expect not stroke(shown.edges + grid_lines(shown), lens, front).visible.contains("NaN")
  }
}

type Boxes = List<(Place, Place)> where it.size <= 3

test "closed shells of any size can be searched, wherever their corners have strayed" (
  boxes: Boxes,
  strays: List<(u8, Place)>,
  turn: Turn?,
) {
  set_time_limit(120s)
  var mesh = Mesh {}
  add_box(edit mesh, at(0, 0, 0), at(1, 1, 1))
  for (low, size) in boxes {
    add_box(
      edit mesh,
      at(low.0.meters, low.1.meters, low.2.meters),
      at(size.0.meters, size.1.meters, size.2.meters),
    )
  }

  for (pick, (x, y, z)) in strays {
    mesh.points[Int(pick) % mesh.points.size].position = at(x.meters, y.meters, z.meters)
  }

  mesh = placed(mesh, turn)
  findings = Report.as_written(mesh, 0.001)
  expect findings.verdict is not :leaky
  expect findings.defects.all(found => not found.lines(mesh).is_empty())
}
