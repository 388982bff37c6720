import test_tabs { BrowserTab, css, open_tab }
import ./testing/steps { closed_box, marked_lines, open_with }

with test_tabs

fn chosen_after(tab: BrowserTab, key: Str) -> Text {
  tab.press(key)
  tab.texts(css(".defect.chosen .pin")).join("")
}

test "the keys step round the defects, and Escape lets go" {
  tab = open_tab("/")
  expect ["n", "n", "p", "p", "n", "escape", "p"].map(key => chosen_after(tab, key))
    == ["1", "2", "1", "5", "1", "", "5"]
}

test "stepping does nothing when there are no defects" {
  tab = open_with(closed_box)
  expect chosen_after(tab, "n") == "" and marked_lines(tab) == ""
}

test "the guide opens from its button or its key" {
  tab = open_tab("/")
  tab.click("Guide")
  expect tab.is_visible("How to read this page")
  tab.click("Close")
  expect not tab.is_visible("How to read this page")
  tab.press("?")
  expect tab.is_visible("How to read this page")
}

test "the guide explains faces that cut through each other, and shells that overlap" {
  tab = open_tab("/")
  tab.click("Guide")
  expect tab.texts(css(".guide p strong")) == ["Faces cut through each other", "Shells overlap"]
  expect tab.has_text(css(".guide"), "reaching through by 2 mm or less")
}

test "the guide explains Mend's six steps, and lists its keys" {
  tab = open_tab("/")
  tab.click("Guide")
  expect tab.texts(css(".guide h3")) == ["Parts", "Mend"] and tab.count(css(".guide ol li")) == 6
  expect tab.has_text(css(".guide"), "In Mend, strike out the picked face")
}

test "the guide explains parts, and which one a fill goes in" {
  tab = open_tab("/")
  tab.click("Guide")
  expect tab.has_text(css(".guide"), "A part is the faces that follow an o line")
  expect tab.has_text(css(".guide"), "the part that has the last of the faces along its rim")
}

test "the guide gives the rules for seams, inner shells, party walls, courtyards and tangles" {
  tab = open_tab("/")
  tab.click("Guide")
  rules = [
    "unless their faces lie one on the other",
    "folded flat on itself",
    "more than half of its area",
    "point the same way, the first stays",
    "within 1 m of its plane",
    "may be cut short",
  ]

  expect rules.all(rule => tab.has_text(css(".guide"), rule))
}
