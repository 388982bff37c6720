import test_tabs { css, open_tab, role, wait }
import ./testing/files { hall }
import ./testing/steps { closed_box, defect_titles, drop_file, open_box, open_with, verdict }

with test_tabs

test "the page opens on a sample, and says that it's one" {
  tab = open_tab("/")
  expect tab.texts(css(".file > *")) == ["chapel.obj", "73 points, 58 faces", "Sample"]
  expect verdict(tab) == ["Not watertight"]
  expect tab.is_visible("4 of its 5 shells aren't closed, so it has no total volume.")
  expect defect_titles(tab)
    == ["Hole", "Free edge", "Seam of duplicate points", "Reversed face", "Edge shared by 3 faces"]
}

test "a file gets a volume only once it has been mended" {
  tab = open_with(open_box)
  expect tab.texts(css(".file > *")) == ["box.obj", "8 points, 5 faces"]
  expect verdict(tab) == ["Not watertight"]
  expect tab.texts(css(".defect small")) == ["6 m² open, with a rim of 4 edges and 10 m"]

  drop_file(tab, "box.obj", "{open_box}\nf 8 7 6 5")
  expect verdict(tab) == ["Closed, but faulty"] and defect_titles(tab) == ["Reversed face"]

  drop_file(tab, "box.obj", closed_box)
  expect verdict(tab) == ["Watertight", "30 m³"] and defect_titles(tab).is_empty()
}

test "the courtyard's volume is that of its walls and its pitched roof" {
  tab = open_tab("/")
  steps.open_sample(tab, "Courtyard block that's sound")

  // It covers 30 × 24 − 16 × 10 = 560 m², to 8 m at the eaves and 11 m at the ridge.
  expect verdict(tab) == ["Watertight", "5,320 m³"]
}

test "a file that's refused leaves the last one showing, and says so" {
  tab = open_with(closed_box)
  drop_file(tab, "points.obj", "v 0 0 0\nf 1 2 3")
  expect tab.texts(css(".problem p")) == [
    "points.obj has no usable faces. Line 2 names point 2, which isn't in the file. "
      + "You're still looking at box.obj.",
  ]

  tab.click("Dismiss")
  expect tab.count(css(".problem")) == 0
  tab.drop_files(css(".app"), ["box.obj", "points.obj"])
  expect tab.has_text(css(".problem"), "Open one building at a time.")
  drop_file(tab, "open.obj", open_box)
  expect tab.count(css(".problem")) == 0
}

test "a file with no faces, the wrong counts or no points is refused, each in its own words" {
  (name, text, why) = each<(Text, Text, Text)>(
    ("a.obj", "v 0 0 0\nv 1 0 0\nv 0 1 0", "has points but no faces."),
    (
      "a.off",
      "OFF\n3 2 0\n0 0 0\n1 0 0\n0 1 0\n3 0 1 2",
      "doesn't have as many points and faces as its OFF header says.",
    ),
    (
      "a.txt",
      "Dear Sir,",
      "has no points that this page can read. It takes OBJ and OFF text files.",
    ),
  )

  tab = open_tab("/")
  drop_file(tab, name, text)
  expect tab.texts(css(".problem p")) == ["{name} {why} You're still looking at chapel.obj."]
}

test "a comment that isn't UTF-8 does no harm" {
  tab = open_tab("/")
  drop_file(tab, "old.obj", concat(["# Geb", [0xe4], "ude\n", closed_box]))
  expect verdict(tab) == ["Watertight", "30 m³"]
}

test "a hole that bends round a corner isn't given an exact area" {
  // The lid and the south wall are 6 m² and 10 m², and their outline is √136 m².
  tab = open_with(open_box.replace("f 1 2 6 5", ""))
  expect tab.texts(css(".defect small"))
    == ["At least 11.66 m² open, with a rim of 6 edges and 20 m"]
}

test "a file whose points carry their own numbers is refused, but one with weights is read" {
  (points, faces) = (hall.lines()[..8], hall.lines()[8..].join("\n"))
  tab = open_with("{points.map(line => "{line} 1.0").join("\n")}\n{faces}")
  expect verdict(tab) == ["Watertight", "480 m³"]

  numbered = List.filled_by(8, i => points[i].replace("v", "v {i + 1}"))
  drop_file(tab, "numbered.obj", "{numbered.join("\n")}\n{faces}")
  expect tab.texts(css(".problem p")) == [
    "numbered.obj has points that seem to carry their own numbers, which must be taken off. "
      + "You're still looking at box.obj.",
  ]
}
