import test_tabs { open_tab }
import ../steps { open_box, open_with }

with test_tabs

test "a saved report has the findings, their lines, and whether points were joined" {
  tab = open_with("{open_box}\nv 0 0 5\nf 9 6 7 8")
  tab.click("Treat nearby points as one")
  tab.click("Save report")
  [saved] = tab.downloads() else panic("there should be one download")
  expect saved.name == "box.obj.report.txt"
  expect saved.body.utf8_lossy().trim() == """
    box.obj: Watertight once joined
    Every edge belongs to exactly two faces, and they agree in direction.
    Volume: 30 m³
    As written, the file isn't watertight.
    Coordinates were read as meters, and nearby means within 1 mm.
    Points treated as another: 1

    Shell 1: 6 faces. Closed. 30 m³.

    1. Seam treated as joined. 5 m long, with 1 extra point.
       Lines: 5–6, 8, 10, 13–15
       It's closed only for this check. The file still has the duplicate points.
    """
}
