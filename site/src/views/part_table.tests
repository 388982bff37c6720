import test_tabs { BrowserTab, css, open_tab }
import ../testing/files { box_from, file_of, hall, house, plot }
import ../testing/meshes { at, box, detached, moved }
import ../testing/steps { marked_lines, open_sample, open_with, part_rows, save_copy, verdict }

with test_tabs

const plot_rows: List<Text> = ["House | 6 | 480 m³", "Garage | 6 | 90 m³"]

fn tab_names(tab: BrowserTab) -> List<Text> { tab.texts(css("[role=tab]")) }

test "the plot's parts are listed, and picking one shows its faces and lines" {
  tab = open_with(plot)
  expect verdict(tab) == ["Watertight", "570 m³"] and part_rows(tab) == plot_rows
  tab.click("Garage")
  expect marked_lines(tab) == "25 26 27 28 29 30"
  expect tab.texts(css(".caption")) == ["Garage · 6 faces"]
  lit = tab.attribute(css(".lit-edges:not(.halo) .in-front"), "d")
  tab.click("Garage")
  expect marked_lines(tab) == ""

  tab.click("Shells (2)")
  tab.click("Shell 2")
  expect tab.attribute(css(".lit-edges:not(.halo) .in-front"), "d") == lit
}

test "a part that's written in two places is picked in both" {
  tab = open_with("{plot}\no House\n{box_from(at(20, 0, 0), at(22, 2, 2))}")
  expect tab_names(tab) == ["Defects (0)", "Shells (3)", "Parts (2)"]
  expect part_rows(tab) == ["House | 12 | 488 m³", "Garage | 6 | 90 m³"]
  tab.click("House")
  expect marked_lines(tab) == "10 11 12 13 14 15 40 41 42 43 44 45"
}

test "the list follows the switch for nearby points, which lets go of the picked part" {
  garage = moved(box(), spot => at(12.0 + 3.0 * spot.x, spot.y / 3.0 * 5.0, spot.z / 5.0 * 3.0))
  tab = open_with("{house}\no Garage\n{file_of(detached(garage, [0, 1, 2, 3, 4, 5]))}")
  expect part_rows(tab) == ["House | 6 | 480 m³", "Garage | 6 | None Not closed"]
  tab.click("House")
  tab.click("Treat nearby points as one")
  expect verdict(tab) == ["Watertight once joined", "570 m³"] and marked_lines(tab) == ""
  expect part_rows(tab) == plot_rows
}

test "in Mend the parts are the copy's" {
  set_time_limit(120s)
  tab = open_tab("/")
  open_sample(tab, "Mill with hidden faults")
  tab.click("Mend")
  expect part_rows(tab)[2] == "office | 9 | None Has a line left out"
  tab.click("Strike out the source's line 88")
  expect part_rows(tab)
    == ["shed | 12 | 2,184 m³", "chimney | 10 | 109.76 m³", "office | 9 | 100 m³"]

  tab.click("Leave Mend")
  expect part_rows(tab) == [
    "shed | 12 | None Not closed",
    "chimney | 10 | None Has a defect",
    "office | 10 | None Not closed",
  ]
}

test "the house's new floor is the house's, in the list and in the saved copy" {
  set_time_limit(120s)
  tab = open_with(plot.replace("f 1 4 3 2\n", ""))
  expect part_rows(tab) == ["House | 5 | None Not closed", "Garage | 6 | 90 m³"]
  tab.click("Mend")
  expect part_rows(tab) == plot_rows
  expect save_copy(tab).1.lines()[14..16] == ["f 1 4 3 2", "o Garage"]

  // The source has no line for the floor.
  tab.click("House")
  expect marked_lines(tab) == "10 11 12 13 14"
  tab.click("Copy")
  expect marked_lines(tab) == "10 11 12 13 14 15"
}

test "the list goes when the copy is left with one part" {
  set_time_limit(120s)
  tab = open_with("{house}\no Sign\nv 0 -1 0\nv 1 -1 0\nv 0 -1 1\nf 9 10 11")
  tab.click("Mend")
  tab.click("Parts (2)")
  tab.click("Sign")
  tab.click("Strike out the source's line 20")
  expect tab_names(tab) == ["Changes (1)", "Defects left (0)", "Shells (1)"]
}

test "the box, the town house and the OFF file have no list of parts" {
  set_time_limit(120s)
  tab = open_with(hall)
  expect tab_names(tab) == ["Defects (0)", "Shells (1)"]
  for title in ["Town house with only seams", "Courtyard block that's sound"] {
    open_sample(tab, title)
    expect tab_names(tab).size == 2
  }
}

test "on a phone, a long name, a remark and Mend's four tabs all fit" {
  set_time_limit(120s)
  name = "UUID_{"0123456789abcdef".repeat(4)}"
  tab = open_with("{house}\no {name}\n{box_from(at(8, 2, 0), at(14, 6, 3))}")
  tab.resize(360, 740)
  tab.click("Mend")
  expect part_rows(tab) == [
    "House | 6 | 480 m³ Shares space with another part",
    "{name} | 6 | 72 m³ Shares space with another part",
  ]

  for selector in [".parts", "[role=tablist]"] {
    expect not tab.overflows_horizontally(css(selector))
  }
}
