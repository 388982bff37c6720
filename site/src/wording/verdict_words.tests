import ../rules/mesh { Mesh }
import ../testing/meshes { add_box, at, box, detached, flipped }

fn words_once_joined(mesh: Mesh) -> List<Text> {
  written = Report.as_written(mesh, 0.001)
  joined = Report.joined(mesh, 0.001, written)
  [headline(joined), footnote(joined, written) else ""]
}

expect words_once_joined(box()) == ["Watertight", ""]

expect words_once_joined(detached(box(), [1]))
  == ["Watertight once joined", "As written, the file isn't watertight."]

test "when joining spoils two parts that stand back to back, the file's own verdict is given" {
  var mesh = box()
  add_box(edit mesh, at(2, 0, 0), at(1, 3, 5))
  expect words_once_joined(mesh) == ["Not watertight", "As written, the file is watertight."]
  expect words_once_joined(flipped(mesh, [1]))
    == ["Not watertight", "As written, the file is closed, but faulty."]
}
