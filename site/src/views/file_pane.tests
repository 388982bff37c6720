import test_tabs { css, open_tab, wait }
import ../testing/steps { choose_defect, closed_box, drop_file, marked_lines, open_box, open_with }

with test_tabs

test "choosing a hole marks the points and faces of its rim, until it's chosen again" {
  tab = open_with(open_box)
  choose_defect(tab, "Hole")
  expect tab.texts(css(".line-links button")) == ["5–8", "10–13"]
  expect marked_lines(tab) == "5 6 7 8 10 11 12 13"
  choose_defect(tab, "Hole")
  expect marked_lines(tab) == ""
}

test "the file scrolls to a defect that's far down it, and can show only those lines" {
  tab = open_tab("/")
  choose_defect(tab, "Edge shared by 3 faces")
  expect marked_lines(tab) == "132 133 140 144 147"
  expect tab.texts(css(".marked .point-number")) == ["#66", "#67"]
  tab.click("Only the 5 marked lines")
  expect tab.texts(css(".line code"))[2..] == ["f 64 65 66 67", "f 69 68 67 66", "f 67 72 73 66"]
}

test "a line leads to its defect, and a face's line to its points" {
  tab = open_with("{open_box}\nf 8 7 6 5")
  expect tab.texts(css(".line:has(.pin) .line-number")) == ["14"]
  tab.click(css(".line .pin"))
  expect tab.texts(css(".defect.chosen strong")) == ["Reversed face"]
  tab.click("f 2 3 7 6")
  expect marked_lines(tab) == "2 3 6 7 11" and tab.count(css(".defect.chosen")) == 0
}

test "a face that goes on in the next line has both marked, and either leads to it" {
  tab = open_with("{open_box}\nf 8 7 \\\n6 5")
  choose_defect(tab, "Reversed face")
  expect marked_lines(tab) == "14 15"
  tab.click("6 5")
  expect marked_lines(tab) == "5 6 7 8 14 15"
}

test "a line that was left out is linked too" {
  tab = open_with("{closed_box}\nf 1 2 x")
  choose_defect(tab, "Line left out")
  expect marked_lines(tab) == "15"
}

test "treating points as one leaves every line of the file as it was" {
  text = "{open_box}\nv 0 0 5.0004\nf 9 6 7 8"
  tab = open_with(text)
  tab.click("Treat nearby points as one")
  expect steps.verdict(tab) == ["Watertight once joined", "30 m³"]
  expect tab.texts(css(".line code")).join("\n") == text
}

test "a choice is dropped when the defects are numbered afresh" {
  set_time_limit(120s)
  tab = open_tab("/")
  choose_defect(tab, "Edge shared by 3 faces")
  match each(0..3) {
    0 => tab.click("Treat nearby points as one")
    1 => tab.type("Nearby is within", "0")
    else => drop_file(tab, "box.obj", open_box)
  }

  expect marked_lines(tab) == "" and tab.count(css(".defect.chosen")) == 0
}

test "on a phone the page fits, and a defect's link brings its line on screen" {
  tab = open_tab("/")
  tab.resize(390, 800)
  choose_defect(tab, "Reversed face")
  expect not tab.overflows_horizontally(css("html"))
  expect tab.bounding_box(css(".defect.chosen")).y > tab.bounding_box(css(".stage")).height
  tab.click(css(".line-links button"))
  wait(1s)
  expect tab.bounding_box(css(".stage")).height < tab.bounding_box(css(".line.marked")).y < 780.0
}

test "in Mend, a change is linked to the source's lines, and a defect to the copy's" {
  set_time_limit(120s)
  tab = open_tab("/")
  steps.open_sample(tab, "Mill with hidden faults")
  tab.click("Mend")
  steps.choose_change(tab, "Crack closed")
  expect marked_lines(tab) == "24 31" and tab.texts(css(".marked code"))[1] == "f 18 17 4 3"
  expect tab.texts(css(".marked .tag")) == ["changed"]
  tab.click("Copy")
  expect tab.texts(css(".marked code"))[1] == "f 18 17 4 3 21"

  steps.choose_change(tab, "Repeat removed")
  expect marked_lines(tab) == "87" and tab.texts(css(".line del")) == ["f 43 42 46"]
  tab.click("Defects left (1)")
  choose_defect(tab, "Line left out")
  expect marked_lines(tab) == "88"
    and tab.texts(css(".line-links > *")) == ["The copy's line", "87"]
  tab.click(css(".line-links button"))
  expect marked_lines(tab) == "87" and tab.texts(css(".marked code")) == ["f 44 45 99"]
}

test "in Mend, a picked face is named by the source's line, unless it's new" {
  set_time_limit(120s)
  tab = open_with("f 1 4 3 2\n{open_box}")
  tab.click("Mend")
  tab.click("f 2 3 7 6")
  expect tab.texts(css(".caption")) == ["Face on the source's line 12 · shell 1 · 15 m²"]
  expect marked_lines(tab) == "3 4 7 8 12"
  tab.click("Copy")
  tab.click(css(".line code", text: "f 5 6 7 8"))
  expect tab.texts(css(".caption")) == ["Face on a new line · shell 1 · 6 m²"]
  expect marked_lines(tab) == "6 7 8 9 14" and tab.texts(css(".tag")) == ["new"]
}
