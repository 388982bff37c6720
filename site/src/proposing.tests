import test_tabs { css, open_blank_tab, open_tab, wait }
import ./testing/files { hall, hall_with }
import ./testing/steps {
  changes, choose_defect, drop_file, open_sample, open_with, save_copy, verdict,
}

with test_tabs

test "the chapel's canopy is struck out in the file, and can be put back there or in the list" {
  set_time_limit(120s)
  tab = open_tab("/")
  tab.click("Mend")
  tab.click("Treat nearby points as one")
  expect verdict(tab) == ["Not watertight"]
  tab.click("Defects left (2)")
  choose_defect(tab, "Edge shared by 3 faces")
  strike = "Strike out the source's line 147"
  tab.click(strike)
  expect verdict(tab) == ["Watertight", "3,057.33 m³"] and tab.is_visible("Shells (4)")
  expect tab.texts(css(".line del")) == ["f 67 72 73 66"] and tab.is_focused(strike)
  tab.press("enter")
  expect verdict(tab) == ["Not watertight"]

  tab.click(strike)
  tab.click("Changes (4)")
  expect changes(tab)[..2] == ["Face struck out", "The source's line 147"]
  tab.click("Put back line 147")
  expect verdict(tab) == ["Not watertight"] and tab.is_visible("Changes (3)")
}

test "the mill's unreadable line is struck out by the keys alone" {
  set_time_limit(120s)
  tab = open_tab("/")
  open_sample(tab, "Mill with hidden faults")
  tab.press("n")
  tab.press("x")
  tab.press("m")
  expect verdict(tab) == ["Closed, but faulty"]
  tab.press("n")
  tab.press("x")
  expect verdict(tab) == ["Watertight", "2,393.76 m³"]
  tab.press_in("Save the copy", "enter")
  expect tab.downloads().map(saved => saved.name) == ["mill-mended.obj"]
}

test "nothing is filled until an unreadable face is struck out, and a new file forgets that" {
  set_time_limit(120s)
  text = hall_with([(14, "f 5 6 7 99")])
  tab = open_with(text)
  expect tab.count(css(".strike")) == 0
  tab.click("Mend")
  expect changes(tab)[1].starts_with("A line is left out") and tab.count(css(".strike")) == 6
  tab.click("Strike out the source's line 14")
  expect verdict(tab) == ["Watertight", "480 m³"] and save_copy(tab).1 == hall
  drop_file(tab, "box.obj", text)
  tab.click("Mend")
  expect verdict(tab) == ["Not watertight"]
}

test "the last face can be put back after it's struck out" {
  set_time_limit(120s)
  tab = open_with("v 0 0 0\nv 1 0 0\nv 0 1 0\nf 1 2 3")
  tab.click("Mend")
  tab.click("Strike out the source's line 4")
  expect verdict(tab) == ["No copy"] and tab.texts(css("[role=tab]")) == ["Changes (1)"]
  steps.choose_change(tab, "Face struck out")
  tab.click("Put back line 4")
  expect verdict(tab) == ["Not watertight"]
}

test "on a phone, a face is tapped in the drawing and struck out there, and the page fits" {
  set_time_limit(120s)
  tab = open_blank_tab()
  tab.add_touch_screen()
  tab.resize(360, 640)
  tab.visit("/")

  // A screen stands in front of the box.
  points = "v -2 -1 -1\nv 16 -1 -1\nv 16 -1 9\nv -2 -1 9\n"
  drop_file(tab, "box.obj", "{hall}\n{points}f 9 10 11 12")
  tab.tap("Mend")
  wait(500ms)
  tab.tap(css(".drawing"))
  tab.tap("Strike out line 19")
  expect verdict(tab) == ["Watertight", "480 m³"] and save_copy(tab).1 == "{hall}\n{points}"
  expect not tab.overflows_horizontally(css("html"))
}

test "clicking and typing at random in Mend breaks nothing" {
  set_time_limit(120s)
  tab = open_with(hall_with([(9, ""), (11, "f 6 7 3 2"), (14, "f 5 6 7 8\nf 8 7 6 5")]))
  tab.click("Mend")
  tab.run_random_steps(60)
}

test "the example in README.md goes as it says" {
  set_time_limit(120s)
  points = "v 0 0 0\nv 10 0 0\nv 10 8 0\nv 0 8 0\nv 0 0 6\nv 10 0 6\nv 10 8 6\nv 0 8 6\n"
  tab = open_tab("/")
  drop_file(tab, "house.obj", "{points}f 1 2 6 5\nf 6 7 3 2\nf 3 4 8 7\nf 4 1 5 8\nf 5 6 7 8\n")
  expect verdict(tab) == ["Not watertight"]
  expect tab.is_visible("Its one shell isn't closed, so it has no volume.")
  expect tab.texts(css(".defect .summary :is(strong, small)"))
    == ["Hole", "80 m² open, with a rim of 4 edges and 36 m", "Reversed face", "48 m²"]
  choose_defect(tab, "Hole")
  expect tab.texts(css(".line-links button")) == ["1–4", "9–12"]
  choose_defect(tab, "Reversed face")
  expect tab.texts(css(".line-links button")) == ["10"]

  tab.click("Mend")
  expect changes(tab)
    == ["Fill of 80 m²", "A guess, in 1 new face", "Face turned", "The source's line 10"]
  expect verdict(tab) == ["Watertight", "480 m³"]
  (name, text) = save_copy(tab)
  expect name == "house-mended.obj"
  expect text == "{points}f 1 2 6 5\nf 2 3 7 6\nf 3 4 8 7\nf 4 1 5 8\nf 5 6 7 8\nf 1 4 3 2\n"
}
