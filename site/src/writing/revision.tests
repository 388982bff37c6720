import ../rules/mesh { Face }
import ../testing/files { source_of }

const points = "v 0 0 0\nv 1 0 0\nv 1 1 0\nv 0 1 0\nv 0 0 0\n"
const off_points = "0 0 0\n1 0 0\n1 1 0\n0 1 0\n0 0 0\n"

fn revised(text: Str, change: fn(edit Revision)) -> Text {
  opened = source_of(text)
  var revision = Revision(opened.mesh)
  change(edit revision)
  write_revision(opened, revision).spliced.bytes.utf8_lossy()
}

// These take the lines that follow the points, and return what those become.
fn turned(face: Str) -> Text {
  revised(points + face, it => { it.turned.add(0) }).replace(points, "")
}

fn with_ring(face: Str, ring: [Size], is_turned: Bool = false) -> Text {
  text = revised(points + face, it => {
    it.stand_ins[4] = 0
    it.mesh.faces[0].corners = ring
    if is_turned { it.turned.add(0) }
  })

  text.replace(points, "")
}

test turned {
  "f 1/1 2/2/7 3//4 # east\r\n" => "f 3//4 2/2/7 1/1 # east\r\n"
  "  f\t1  2\t3#1 2 3"          => "  f\t3  2\t1#1 2 3"
  "f 1 2\\ # first\n 3 \\\n4\n" => "f 4 3\\ # first\n 2 \\\n1\n"
  "f -5 -4 -3\nv 9 9 9"         => "f -3 -4 -5\nv 9 9 9"
  "v x\nf 1 -6 2 -4 3 1"        => "v x\nf -4 2 1"
}

test with_ring {
  "f 5/8/9 -4/2 3/3 # joined", [0, 1, 2]       => "f 1/8/9 -4/2 3/3 # joined"
  "f 1/1 5/2 2/3 3/4", [0, 1, 2]               => "f 1/1 2/3 3/4"
  "f 1/1/1 -4/2/2 4/3/3 # gains", [0, 1, 2, 3] => "f 1 -4 3 4 # gains"
  "f 1  2 \\\n  4", [0, 1, 3, 2]               => "f 1  2 \\\n  4 3"
  "g a\nf 1 2 \\\n3 # gone\n# kept", []        => "g a\n# kept"
}

expect with_ring("f 5/1 2/2 4/3", [0, 1, 2, 3], is_turned: true) == "f 4 3 2 1"

fn with_new_face(text: Str, ring: [Size]) -> Text {
  revised(text, it => it.mesh.faces.push(Face { corners: ring, line: 0 }))
}

test "a new face follows the last face, read or not, or else its own last point" {
  text = "{points}f 1 2 3\nf 1 \\\n x\n# end\nv 5 5 \\\n5\nv 6 6 6\n"
  expect with_new_face(text, [0, 2, 3]) == text.replace("# end", "f 1 3 4\n# end")
  expect with_new_face(text, [0, 5, 3]) == text.replace("v 6", "f 1 6 4\nv 6")
}

test "a last line that ends in a backslash doesn't run on into a new face" {
  expect with_new_face("{points}f 1 2 3 \\", [0, 2, 3]) == "{points}f 1 2 3 \\\n\nf 1 3 4"
}

test "an OFF file's counts are corrected, and its faces keep their colors" {
  (header, corrected) = each(
    ("OFF 5  3 9 # counts\n", "OFF 5  2 9 # counts\n"),
    ("COFF\n# 5 3\n5 \\\n3\n", "COFF\n# 5 3\n5 \\\n2\n"),
  )

  text = revised("{header}{off_points}3 0 1 3 255 0 0\n3 0 1 9\n3 0 1 8\n", it => {
    it.mesh.faces[0].corners = [0, 1, 2, 3]
    it.turned.add(0)
    _ = it.mesh.skipped.pop()
  })

  expect text == "{corrected}{off_points}4 3 2 1 0 255 0 0\n3 0 1 9\n"
}
