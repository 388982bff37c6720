import test_tabs { css, open_tab }
import ../testing/steps {
  choose_defect, closed_box, defect_titles, drop_file, marked_lines, open_box, open_sample,
  open_with, verdict,
}

with test_tabs

const join_switch = "Treat nearby points as one"

test "the town house closes only while its nearby points are treated as one" {
  tab = open_tab("/")
  open_sample(tab, "Town house with only seams")
  expect not tab.is_checked(join_switch) and verdict(tab) == ["Not watertight"]
  expect tab.has_text(css(".verdict"), "Its only openings are seams")

  // That's 972 m³ up to the eaves, 265 m³ in the lower roof and 42 m³ in the upper. The ridge
  // has no twins, so it stays 0.4 mm too high, which adds 0.011 m³.
  tab.click(join_switch)
  expect verdict(tab) == ["Watertight once joined", "1,279.01 m³"]
  expect tab.has_text(css(".verdict"), "As written, the file isn't watertight.")
  expect defect_titles(tab) == List.filled(3, Text("Seam treated as joined"))
  expect tab.texts(css(".nearby small"))[0].starts_with("12 points count as another")

  tab.click(join_switch)
  expect verdict(tab) == ["Not watertight"]
}

test "a seam that's wider than the distance is a real gap" {
  tab = open_tab("/")
  open_sample(tab, "Town house with only seams")
  tab.type("Nearby is within", "1")
  expect tab.texts(css(".nearby output")) == ["0.1 mm"]
  expect defect_titles(tab)
    == ["Hole", "Hole", "Seam of duplicate points", "Seam of duplicate points"]
  expect not tab.has_text(css(".verdict"), "Its only openings are seams")
  tab.click(join_switch)
  expect verdict(tab) == ["Not watertight"]
}

test "points that are just the distance apart are nearby, and a new file starts as written" {
  lid = "v -0.001 0 5\nv 2.001 0 5\nv 2 3.001 5\nv 0 3 5.001\nf 9 10 11 12"
  tab = open_with("{open_box}\n{lid}")
  tab.click(join_switch)
  expect verdict(tab) == ["Watertight once joined", "30 m³"]
  drop_file(tab, "again.obj", "{open_box}\n{lid}")
  expect not tab.is_checked(join_switch) and verdict(tab) == ["Not watertight"]
}

test "a point that's 1% beyond the distance isn't nearby" {
  tab = open_with("{open_box}\nv 0 0 5.00101\nf 9 6 7 8")
  tab.click(join_switch)
  expect verdict(tab) == ["Not watertight"]
  expect tab.texts(css(".nearby small"))[0].starts_with("0 points count as another")
  tab.type("Nearby is within", "4")
  expect verdict(tab) == ["Watertight once joined", "30 m³"]
}

test "a building with nothing to join is just watertight" {
  tab = open_with(closed_box)
  tab.click(join_switch)
  expect verdict(tab) == ["Watertight", "30 m³"] and not tab.has_text(css(".verdict"), "As written")
}

test "a sliver that joining shrinks to nothing is noted, and is in no shell" {
  tab = open_with("{closed_box}\nv 0 0 5.0004\nf 5 9 7")
  expect verdict(tab) == ["Not watertight"] and tab.is_visible("Shells (2)")
  tab.click(join_switch)
  expect verdict(tab) == ["Watertight once joined", "30 m³"] and tab.is_visible("Shells (1)")
  choose_defect(tab, "1 face too small to keep")
  expect marked_lines(tab) == "16"
}

test "the hint says that it's the switch that limits what the distance does" {
  tab = open_tab("/")
  expect tab.texts(css(".nearby small"))
    == ["Because the switch is off, the distance only tells seams from gaps."]
}
