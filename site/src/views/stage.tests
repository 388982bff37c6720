import test_tabs { BrowserTab, TestColor, css, in_row, open_tab, wait }
import ../testing/files { file_of }
import ../testing/meshes { courtyard_block, detached }
import ../testing/steps { choose_defect, closed_box, drop_file, marked_lines, open_box, open_with }

with test_tabs

fn point_from_middle(tab: BrowserTab, dx: F64, dy: F64) {
  box = tab.bounding_box(css(".drawing"))
  tab.point_at(css(".drawing"), box.width / 2.0 + dx, box.height / 2.0 + dy)
}

fn drag_by(tab: BrowserTab, dx: F64, dy: F64) {
  point_from_middle(tab, 0.0, 0.0)
  tab.pointer_down()
  point_from_middle(tab, dx, dy)
  tab.pointer_up()
}

// Clicks the middle of the drawing, and returns its caption.
fn pick_middle(tab: BrowserTab) -> Text {
  drag_by(tab, 0.0, 0.0)
  tab.texts(css(".caption")).join("")
}

fn middle_color(tab: BrowserTab) -> TestColor {
  wait(100ms)
  box = tab.bounding_box(css("canvas"))
  tab.color_at(css("canvas"), box.width / 2.0, box.height / 2.0)
}

fn is_middle_amber(tab: BrowserTab) -> Bool {
  color = middle_color(tab)
  color.r > 150 and color.b < 90
}

test "a click picks the face in front, and a drag turns another to the front" {
  tab = open_with(closed_box)
  expect pick_middle(tab) == "Face on line 10 · shell 1 · 10 m²"
  expect marked_lines(tab) == "1 2 5 6 10"
  drag_by(tab, -130.0, 0.0)
  expect marked_lines(tab) == "1 2 5 6 10"

  // The pointer is up, so this turns nothing.
  point_from_middle(tab, 200.0, 200.0)
  expect pick_middle(tab) == "Face on line 11 · shell 1 · 15 m²"
  drag_by(tab, 0.0, 200.0)
  expect pick_middle(tab) == "Face on line 14 · shell 1 · 6 m²"
}

test "choosing a reversed face turns it to the front, wherever it is" {
  set_time_limit(120s)
  (right, wrong) = each(("f 3 4 8 7", "f 7 8 4 3"), ("f 4 1 5 8", "f 8 5 1 4"))
  tab = open_with(closed_box.replace(right, wrong))
  expect not is_middle_amber(tab)
  choose_defect(tab, "Reversed face")
  expect is_middle_amber(tab)
}

test "a seam's pin chooses it, and the drawing names both copies of each point" {
  tab = open_tab("/")
  tab.click(css(".flag .pin", text: "3"))
  expect tab.texts(css(".defect.chosen strong")) == ["Seam of duplicate points"]
  expect tab.texts(css(".callouts text")) == ["#41 #46", "#42 #45", "#43 #49", "#44 #51"]
}

test "a hole's rim is drawn, in its own color" {
  tab = open_with(open_box)
  rim = tab.attribute(css(".faulty-edges.family-gap .in-front"), "d") else ""
  expect rim.bytes.count(letter => letter == 'M') == 4
  expect tab.attribute(css(".faulty-edges.family-seam .in-front"), "d") == ""
}

test "a file that's dropped while the building is turning starts from the first view" {
  tab = open_with(closed_box)
  tab.click("f 3 4 8 7")
  drop_file(tab, "again.obj", closed_box)
  wait(1s)
  expect pick_middle(tab).starts_with("Face on line 10")
}

test "the arrow keys turn the drawing, and 0 brings back the first view" {
  tab = open_with(closed_box)
  for _ in 0..4 { tab.press_in(css(".drawing"), "left") }
  expect pick_middle(tab).starts_with("Face on line 11")
  tab.press_in(css(".drawing"), "0")
  wait(1s)
  expect pick_middle(tab).starts_with("Face on line 10")
}

test "the drawing's tools change the drawing, and no finding" {
  tab = open_tab("/")
  findings = tab.texts(css(".findings"))
  hidden = css(".plain-edges .behind")
  expect tab.attribute(hidden, "d") == ""
  tab.click("Hidden edges")
  together = tab.attribute(hidden, "d")
  tab.type("Take apart", "60")
  apart = tab.attribute(hidden, "d")
  tab.click("Y is up")
  expect together != "" and apart != together and tab.attribute(hidden, "d") != apart
  expect tab.texts(css(".findings")) == findings
}

test "a mended file of the same name is seen from the same side" {
  tab = open_with(closed_box.replace("f 3 4 8 7", "f 7 8 4 3"))
  choose_defect(tab, "Reversed face")
  drop_file(tab, "box.obj", closed_box)
  expect not is_middle_amber(tab) and pick_middle(tab).starts_with("Face on line 12")
}

test "choosing a stray point doesn't lose the building" {
  tab = open_with("{closed_box}\nv 9000 0 0")
  tab.click(css(".line code", text: "v 9000 0 0"))
  wait(1s)
  expect tab.texts(css(".caption")) == ["Point #9 on line 15 · used by 0 faces"]
  expect pick_middle(tab).starts_with("Face on line 10")
}

fn coordinate(tab: BrowserTab, selector: Str, name: Str) -> F64 {
  tab.attribute(css(selector), name)?.to_float() else panic("there's no such coordinate")
}

test "a reversed face's pin stands on that face" {
  tab = open_with(closed_box.replace("f 2 3 7 6", "f 6 7 3 2"))
  (x, y) = (coordinate(tab, ".callouts line", "x1"), coordinate(tab, ".callouts line", "y1"))
  tab.point_at(css(".drawing"), x, y)
  tab.pointer_down()
  tab.pointer_up()
  expect marked_lines(tab) == "2 3 6 7 11"
}

test "a face that's picked turns blue" {
  tab = open_with(closed_box)
  expect middle_color(tab).b < middle_color(tab).r
  _ = pick_middle(tab)
  expect middle_color(tab).b > middle_color(tab).r
}

test "the wheel zooms in on what's under the pointer" {
  tab = open_with(closed_box)
  _ = pick_middle(tab)
  middle = tab.bounding_box(css(".drawing")).width / 2.0
  before = coordinate(tab, ".callouts circle:first-of-type", "cx") - middle
  tab.scroll_by(css(".drawing"), 0, -100)
  wait(300ms)
  expect (coordinate(tab, ".callouts circle:first-of-type", "cx") - middle) / before > 1.05
}

// Whether the first defect's pin is unfaded, with a red stripe within five pixels of its foot.
fn shows_first_hole(tab: BrowserTab) -> Bool {
  wait(1s)
  (x, y) = (
    coordinate(tab, ".callouts line:first-of-type", "x1"),
    coordinate(tab, ".callouts line:first-of-type", "y1"),
  )
  colors = [-4.0, -2.0, 0.0, 2.0, 4.0].map(dx => tab.color_at(css("canvas"), x + dx, y))
  tab.texts(css(".flag:not(.behind) .pin")).has("1")
    and colors.any(color => Int(color.r) > Int(color.g) + 60)
}

test "the chapel's hole is shown when it's picked in the list, by the keys or in the file" {
  set_time_limit(120s)
  tab = open_tab("/")
  choose_defect(tab, "Hole")
  expect shows_first_hole(tab)
  for is_by_keys in [true, false] {
    tab.press("escape")
    for _ in 0..13 { tab.press_in(css(".drawing"), "left") }  // That's half a turn.
    expect not shows_first_hole(tab)
    if is_by_keys { tab.press("n") } else { tab.click(in_row("#13", "Defect 1: Hole")) }
    expect shows_first_hole(tab)
  }
}

test "picking a hole's pin in the drawing leaves the view where it is" {
  tab = open_tab("/")
  edges = css(".plain-edges .in-front")
  expect shows_first_hole(tab)
  before = tab.attribute(edges, "d")
  tab.click(css(".flag .pin", text: "1"))
  expect shows_first_hole(tab) and tab.texts(css(".defect.chosen strong")) == ["Hole"]
  expect tab.attribute(edges, "d") == before
}

test "a hole's pin steps out from behind a screen while it's picked in the list" {
  screen = "v -3 -0.001 -3\nv 5 -0.001 -3\nv 5 -0.001 3\nv -3 -0.001 3\nf 9 10 11 12"
  tab = open_with("{closed_box.replace("f 1 2 6 5", "")}\n{screen}")
  expect not shows_first_hole(tab)
  choose_defect(tab, "Hole")
  expect shows_first_hole(tab)
  tab.press("escape")
  expect not shows_first_hole(tab)
  tab.click(css(".flag .pin", text: "1"))
  expect not shows_first_hole(tab)
}

test "with Y up, a picked hole is shown" {
  tab = open_with(closed_box.replace("f 1 2 6 5", ""))
  tab.click("Y is up")
  expect not shows_first_hole(tab)
  choose_defect(tab, "Hole")
  expect shows_first_hole(tab)
}

test "the keys turn back to a file's only defect, though it's already picked" {
  set_time_limit(120s)
  tab = open_with(closed_box.replace("f 1 2 6 5", ""))
  choose_defect(tab, "Hole")
  for key in ["n", "p"] {
    for _ in 0..13 { tab.press_in(css(".drawing"), "left") }
    expect not shows_first_hole(tab)
    tab.press(key)
    expect shows_first_hole(tab) and tab.texts(css(".defect.chosen strong")) == ["Hole"]
  }
}

test "a seam in a courtyard is shown when it's picked, with its pin unfaded" {
  set_time_limit(120s)
  tab = open_with(file_of(detached(courtyard_block(), [each(4..8)])))
  choose_defect(tab, "Seam of duplicate points")
  expect tab.texts(css(".flag:not(.behind) .pin")) == ["1"]
  expect tab.attribute(css(".faulty-edges.family-seam .in-front"), "d")?.starts_with("M") == true
}

// Whether a point's number is clear of a pin or of another number.
fn are_apart(tab: BrowserTab, one: Str, other: Str) -> Bool {
  a = tab.bounding_box(css(".callouts text", text: one))
  b = tab.bounding_box(
    css(if other.starts_with("#") { ".callouts text" } else { ".flag" }, text: other)
  )
  a.x + a.width <= b.x or b.x + b.width <= a.x or a.y + a.height <= b.y or b.y + b.height <= a.y
}

test "no pin or other number covers the numbers of the chapel's picked hole" {
  set_time_limit(120s)
  tab = open_tab("/")
  (width, height) = each((1280, 800), (1920, 1080), (390, 800), (360, 640))
  tab.resize(width, height)
  choose_defect(tab, "Hole")
  numbers = tab.texts(css(".callouts text"))
  expect numbers == ["#13", "#15", "#26", "#28"]
  for number in numbers {
    for pin in 1..=5 { expect are_apart(tab, number, "{pin}") }
    for other in numbers { expect other == number or are_apart(tab, number, other) }
  }
}
