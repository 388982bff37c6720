import test_tabs { css, open_tab }
import ../testing/files { hall, hall_with }
import ../testing/steps { defect_titles, drop_file, open_sample, open_with, save_copy, verdict }

with test_tabs

const nothing = "Nothing would change, so there's nothing to save."

test "Mend shows the copy and saves it, and leaving brings back the source's findings" {
  set_time_limit(120s)
  tab = open_with(hall_with([(9, ""), (11, "f 6 7 3 2")]))
  tab.click("Mend")
  expect tab.texts(css(".file > *")) == ["box-mended.obj", "8 points, 6 faces", "The copy"]
  expect verdict(tab) == ["Watertight", "480 m³"] and not tab.is_visible(nothing)
  expect save_copy(tab) == ("box-mended.obj", "{hall_with([(9, "")])}\nf 1 4 3 2")

  tab.click("Save report")
  expect tab.downloads()[1].body.starts_with("box.obj: Not watertight")
  tab.click("Leave Mend")
  expect verdict(tab) == ["Not watertight"] and defect_titles(tab) == ["Hole", "Reversed face"]
  expect tab.is_focused("Mend")
}

test "the copy follows the switch and the distance, and is what opening it gives" {
  set_time_limit(120s)
  tab = open_tab("/")
  open_sample(tab, "Town house with only seams")
  tab.press("m")
  expect verdict(tab) == ["Not watertight"] and tab.is_visible(nothing)
  expect not tab.is_visible("Save the copy")
  tab.click("Treat nearby points as one")
  expect verdict(tab) == ["Watertight", "1,279.01 m³"]
  (name, text) = save_copy(tab)

  // The roof's two parts are then each filled.
  tab.type("Nearby is within", "1")
  expect tab.is_visible("Shells (2)")
  drop_file(tab, name, text)
  expect verdict(tab) == ["Watertight", "1,279.01 m³"] and tab.is_visible("Mend")
}

test "the saved bytes are the source's, though they aren't UTF-8" {
  set_time_limit(120s)
  tab = open_tab("/")
  start = concat(["# Stra", [0xdf], "e\r\n"])
  drop_file(tab, "old.obj", concat([start, hall_with([(14, "")])]))
  tab.click("Mend")
  tab.click("Save the copy")
  expect tab.downloads()[0].body == concat([start, hall])
}

test "there's no copy if every face shrinks away" {
  set_time_limit(120s)
  tab = open_with("v 0 0 0\nv 0.0001 0 0\nv 0 0.0001 0\nf 1 2 3")
  tab.click("Mend")
  tab.click("Treat nearby points as one")
  expect verdict(tab) == ["No copy"] and not tab.is_visible("Save the copy")
  tab.press_in(css(".drawing"), "left")
  tab.click("Leave Mend")
  expect defect_titles(tab) == ["Seam treated as joined", "1 face too small to keep"]
}

test "a copy that has grown too large to open again says so" {
  set_time_limit(120s)
  start = hall_with([(14, "")]) + "\n".repeat(500)
  tab = open_with(start + "#".repeat(5_000_000 - start.size))
  tab.click("Mend")
  warning = "The copy is over 5 MB, so this page can't open it again."
  expect tab.is_visible(warning) and tab.is_visible("Save the copy")
  tab.click("Fill of 80 m², from line 5")
  expect not tab.is_visible(warning)
}
