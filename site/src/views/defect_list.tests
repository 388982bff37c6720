// The kinds of defect that none of the samples has.
import test_tabs { BrowserTab, css }
import ../rules/mesh { Mesh }
import ../testing/files { file_of }
import ../testing/meshes {
  add_box, add_face, add_point, at, box, courtyard_block, flipped, floorless_block, without,
}
import ../testing/steps { choose_defect, open_with, verdict }

with test_tabs

fn open_mesh(built: Mesh) -> BrowserTab { open_with(file_of(built, after: 0)) }

fn linked_lines(tab: BrowserTab, title: Str) -> List<Text> {
  choose_defect(tab, title)
  tab.texts(css(".line-links button"))
}

test "hollows that overlap are linked, and no total is shown" {
  var built = box()
  for low in [0.1, 0.2] { add_box(edit built, at(low, low, low), at(1.7, 2.7, 4.7)) }
  tab = open_mesh(flipped(built, List.filled_by(12, i => Size(6 + i))))
  expect verdict(tab) == ["Closed, but faulty"]
  expect tab.texts(css(".defect small")) == ["Shells 2 and 3, at 6 faces"]
  expect linked_lines(tab, "Shells overlap") == ["32", "34–35", "37", "39", "42"]
}

test "a hollow that would leave less than nothing is linked, and no total is shown" {
  var built = Mesh {}
  for size in [at(9, 9, 0.01), at(8.9, 9, 0.011)] { add_box(edit built, at(0, 0, 0), size) }
  tab = open_mesh(flipped(built, [6, 7, 8, 9, 10, 11]))
  expect verdict(tab) == ["Closed, but faulty"]
  expect linked_lines(tab, "More hollow than solid") == ["23–28"]
}

test "a solid inside another is a defect, but a hollow is taken off the total" {
  var built = box()
  add_box(edit built, at(0.5, 1, 1), at(1, 1, 2))
  solid = open_mesh(built)
  expect verdict(solid) == ["Closed, but faulty"]
  expect linked_lines(solid, "Solid inside another") == ["23–28"]

  hollow = open_mesh(flipped(built, [6, 7, 8, 9, 10, 11]))
  expect verdict(hollow) == ["Watertight", "28 m³"]
  expect not hollow.has_text(css(".verdict"), "twice")
}

test "two faces back to back aren't a watertight building" {
  var sign = without(box(), [1, 2, 3, 4, 5])
  add_face(edit sign, [0, 1, 2, 3])
  tab = open_mesh(sign)
  expect verdict(tab) == ["Closed, but faulty"]
  expect linked_lines(tab, "Shell with no thickness") == ["9–10"]
}

test "a face that runs out along an edge and back is linked to that edge" {
  var built = box()
  built.faces[1].corners = [4, 5, 6, 7, 4, 2]
  tab = open_mesh(built)
  expect verdict(tab) == ["Not watertight"]
  expect linked_lines(tab, "Edge used twice by one face") == ["3", "5", "10"]
}

test "a roof that's missing beside an inner wall isn't only said to stick out" {
  var built = without(box(), [1])
  for corner in [at(4, 0, 0), at(4, 3, 0), at(4, 0, 5), at(4, 3, 5)] {
    add_point(edit built, corner)
  }

  annex: List<List<Size>> = [
    [1, 2, 9, 8],
    [5, 10, 11, 6],
    [1, 8, 10, 5],
    [8, 9, 11, 10],
    [9, 2, 6, 11],
  ]
  for corners in annex { add_face(edit built, corners) }
  tab = open_mesh(built)
  expect linked_lines(tab, "Free edge") == ["5–8", "14", "16–17"]
  expect tab.has_text(css(".defect.chosen"), "is missing")
}

test "a strip with a twist is linked to the edge where its faces clash" {
  var strip = without(box(), [0, 1, 5])
  add_face(edit strip, [3, 4, 0, 7])
  expect linked_lines(open_mesh(strip), "One-sided surface") == ["1", "5", "9", "12"]
}

test "a courtyard block that has no floor has one hole, between its two rims" {
  expect verdict(open_mesh(courtyard_block())) == ["Watertight", "5,760 m³"]
  tab = open_mesh(floorless_block())
  expect tab.texts(css(".defect small")) == ["576 m² open, with a rim of 8 edges and 156 m"]
  expect linked_lines(tab, "Hole") == ["1–8", "17–24"]
}
