import test_tabs { BrowserTab, css, open_tab }
import ../testing/files { hall, plot, scrambled_file }
import ../testing/meshes { tiled_cube }
import ../testing/steps { open_box, open_sample, open_with }

with test_tabs

test "a saved report has the findings, their lines, and whether points were joined" {
  tab = open_with("{open_box}\nv 0 0 5\nf 9 6 7 8")
  tab.click("Treat nearby points as one")
  tab.click("Save report")
  [saved] = tab.downloads() else panic("there should be one download")
  expect saved.name == "box.obj.report.txt"
  expect saved.body.utf8_lossy().trim() == """
    box.obj: Watertight once joined
    Every edge belongs to exactly two faces, and they agree in direction.
    Volume: 30 m³
    As written, the file isn't watertight.
    Coordinates were read as meters, and nearby means within 1 mm.
    Points treated as another: 1

    Shell 1: 6 faces. Closed. 30 m³.

    1. Seam treated as joined. 5 m long, with 1 extra point.
       Lines: 5–6, 8, 10, 13–15
       It's closed only for this check. The file still has the duplicate points.
    """
}

fn saved_report(tab: BrowserTab) -> Text {
  tab.click("Save report")
  saved = tab.downloads().last() else panic("there should be a download")
  saved.body.utf8_lossy().trim()
}

test "a saved report has the parts, after the shells" {
  expect saved_report(open_with(plot)) == """
    box.obj: Watertight
    Every edge belongs to exactly two faces, and they agree in direction.
    Volume: 570 m³
    Coordinates were read as meters, and nearby means within 1 mm.
    Points treated as another: 0

    Shell 1: 6 faces. Closed. 480 m³.
    Shell 2: 6 faces. Closed. 90 m³.

    Parts:
    House: 6 faces. 480 m³.
    Garage: 6 faces. 90 m³.
    """
}

test "in Mend the report has the source's parts, which follow the switch" {
  set_time_limit(120s)
  tab = open_tab("/")
  tab.click("Mend")
  tab.click("Treat nearby points as one")
  expect saved_report(tab).lines()[11..18] == [
    "Parts:",
    "nave: 23 faces. No volume. Not closed.",
    "tower: 13 faces. No volume. Shares a shell with another part.",
    "spire: 8 faces. No volume. Shares a shell with another part.",
    "porch: 7 faces. 64 m³.",
    "vestry: 7 faces. No volume. Not closed.",
    "",
  ]
}

test "the report of a file with one part says nothing of parts" {
  set_time_limit(120s)
  tab = open_with(hall)
  expect saved_report(tab).ends_with("another: 0\n\nShell 1: 6 faces. Closed. 480 m³.")
  for title in ["Town house with only seams", "Courtyard block that's sound"] {
    open_sample(tab, title)
    expect not saved_report(tab).contains("Parts")
  }
}

test "the defect and the saved report both say that a search was cut short" {
  set_time_limit(120s)
  tab = open_with(scrambled_file(tiled_cube(16), doubled: 0))
  warning = "faces. The search was cut short, so some faces or overlaps may be missing"
  expect tab.has_text(css(".defects"), warning) and saved_report(tab).contains(warning)
}
