import test_tabs { BrowserTab, TestColor, css, open_tab, wait }
import ../testing/files { box_from, file_of, hall, hall_with, without_floor }
import ../testing/meshes { at, floorless_block }
import ../testing/steps { changes, choose_change, drop_file, open_sample, open_with, verdict }

with test_tabs

const floor_tick = "Fill of 80 m², from line 1"

test "unticking a fill leaves the shell open, so nothing is turned, until another file is opened" {
  set_time_limit(120s)
  text = hall_with([(9, ""), (11, "f 6 7 3 2")])
  tab = open_with(text)
  tab.click("Mend")
  expect changes(tab)
    == ["Fill of 80 m²", "A guess, in 1 new face", "Face turned", "The source's line 10"]
  tab.press_in(floor_tick, "space")
  expect changes(tab) == ["Fill of 80 m²", "Unticked, so the hole stays open"]
  expect verdict(tab) == ["Not watertight"] and not tab.is_visible("Save the copy")
  expect tab.is_focused(floor_tick) and tab.is_visible("Changes (0)")

  tab.click("Leave Mend")
  tab.click("Mend")
  expect not tab.is_checked(floor_tick)
  drop_file(tab, "box.obj", text)
  tab.click("Mend")
  expect tab.is_checked(floor_tick) and verdict(tab) == ["Watertight", "480 m³"]
}

test "the samples' changes are listed in the order of the steps" {
  set_time_limit(120s)
  tab = open_tab("/")
  tab.click("Treat nearby points as one")
  tab.click("Mend")
  expect changes(tab) == [
    "Nearby points joined", "4 points replaced, in 4 faces",
    "Fill of 46.86 m²", "A guess, in 1 new face",
    "Face turned", "The source's line 38",
  ]

  tab.click("Defects left (2)")
  expect steps.defect_titles(tab) == ["Free edge", "Edge shared by 3 faces"]
  open_sample(tab, "Mill with hidden faults")
  tab.click("Mend")
  expect changes(tab) == [
    "Repeat removed", "The source's line 87",
    "Crack closed", "14 m long, with 1 corner added",
    "Shell turned right side out", "The source's lines 57–66",
  ]
}

test "a hole that's left open says why" {
  set_time_limit(120s)
  tab = open_with(hall_with([(10, ""), (14, "")]))
  tab.click("Mend")
  expect changes(tab) == ["Hole left open", "Its rim is bent by more than 2 mm."]
  expect tab.is_visible("Nothing would change, so there's nothing to save.")
  choose_change(tab, "Hole left open")
  expect tab.texts(css(".callouts text")) == ["#1", "#2", "#5", "#6", "#7", "#8"]
}

// Picks a change to a face of four corners, lets go, and looks at the middle of those.
fn color_of(tab: BrowserTab, title: Str) -> TestColor {
  choose_change(tab, title)
  middle = ["cx", "cy"].map(name => {
    [1, 2, 3, 4].sum(i => {
      tab.attribute(css(".callouts circle:nth-of-type({i})"), name)?.to_float() else panic("no dot")
    }) / 4.0
  })

  tab.press("escape")
  wait(100ms)
  tab.color_at(css("canvas"), middle[0], middle[1])
}

test "a new face is drawn green and a changed one pink, and picking either turns it to the front" {
  set_time_limit(120s)
  tab = open_with(hall_with([(9, ""), (12, "f 7 8 4 3")]))
  tab.click("Mend")
  expect tab.texts(css(".legend > *")) == ["Mended copy", "New", "Changed"]
  (pink, green) = (color_of(tab, "Face turned"), color_of(tab, "Fill of 80 m²"))
  expect pink.r > pink.b > pink.g and green.g > green.b > green.r
}

test "a shell that joining has folded says why it isn't turned" {
  set_time_limit(120s)
  tab = open_with(
    "{without_floor(hall)}\n{without_floor(box_from(at(0, 0, 0), at(10, 8, 5), after: 8))}"
  )
  expect steps.defect_titles(tab) == ["Hole", "Hole"]
  tab.click("Treat nearby points as one")
  tab.click("Mend")
  expect verdict(tab) == ["Closed, but faulty"]
  expect changes(tab)[2..] == [
    "Shell not turned",
    "It's folded flat on itself along an edge, so it may be two solids that were joined.",
  ]
}

test "a courtyard that's out of level is left open, with the reason, and there's nothing to save" {
  set_time_limit(120s)
  tab = open_with(file_of(floorless_block(lift: 0.01)))
  tab.click("Mend")
  why = "One rim lies inside another, within 1 m of its plane, so it may be a courtyard."
  expect changes(tab) == ["Hole left open", why, "Hole left open", why]
  expect tab.is_visible("Nothing would change, so there's nothing to save.")
}
