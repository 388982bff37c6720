import test_tabs { css, open_tab }
import ../steps { defect_titles, drop_file, open_box, open_sample, open_with, verdict }

with test_tabs

const merge = "Treat nearby points as one"

test "the town house closes only while its nearby points are treated as one" {
  tab = open_tab("/")
  open_sample(tab, "Town house with only seams")
  expect not tab.is_checked(merge) and verdict(tab) == ["Not watertight"]
  expect tab.has_text(css(".verdict"), "Its only openings are seams")

  // That's 972 m³ up to the eaves, 265 m³ in the lower roof and 42 m³ in the upper. The ridge
  // has no twins, so it stays 0.4 mm too high, which adds 0.011 m³.
  tab.click(merge)
  expect verdict(tab) == ["Watertight once joined", "1,279.01 m³"]
  expect tab.has_text(css(".verdict"), "As written, the file isn't watertight.")
  expect defect_titles(tab) == List.filled(3, Text("Seam treated as joined"))
  expect tab.texts(css(".nearby small"))[0].starts_with("12 points count as another")

  tab.click(merge)
  expect verdict(tab) == ["Not watertight"]
}

test "a seam that's wider than the distance is a real gap" {
  tab = open_tab("/")
  open_sample(tab, "Town house with only seams")
  tab.type("Nearby is within", "1")
  expect tab.texts(css(".nearby output")) == ["0.1 mm"]
  expect defect_titles(tab)
    == ["Hole", "Hole", "Seam of duplicate points", "Seam of duplicate points"]
  expect not tab.has_text(css(".verdict"), "Its only openings are seams")
  tab.click(merge)
  expect verdict(tab) == ["Not watertight"]
}

test "points that are just the distance apart are nearby, and a new file starts as written" {
  lid = "v -0.001 0 5\nv 2.001 0 5\nv 2 3.001 5\nv 0 3 5.001\nf 9 10 11 12"
  tab = open_with("{open_box}\n{lid}")
  tab.click(merge)
  expect verdict(tab) == ["Watertight once joined", "30 m³"]
  drop_file(tab, "again.obj", "{open_box}\n{lid}")
  expect not tab.is_checked(merge) and verdict(tab) == ["Not watertight"]
}
