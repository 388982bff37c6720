import test_tabs { BrowserTab, css, open_tab }
import ../testing/files { box_from, hall }
import ../testing/meshes { at }
import ../testing/steps { marked_lines, open_box, open_sample, open_with }

with test_tabs

fn shell_rows(tab: BrowserTab) -> List<Text> {
  tab.click(css("[role=tab]:nth-of-type(2)"))
  tab.texts(css(".shells tr:has(button.link) td")).chunks(4).map(cells => cells.join(" | "))
}

test "of the chapel's shells, only the closed ones have volumes" {
  tab = open_tab("/")

  // The porch is 4 m square, with eaves at 3 m and a ridge at 5 m.
  expect shell_rows(tab) == [
    "Shell 1 | 23 | Not closed | None",
    "Shell 2 | 13 | Not closed | None",
    "Shell 3 | 8 | Not closed | None",
    "Shell 4 | 7 | Closed | 64 m³",
    "Shell 5 | 7 | Not closed | None",
  ]

  expect not tab.overflows_horizontally(css(".shells"))
  tab.click("Shell 4")
  expect marked_lines(tab) == "121 122 123 124 125 126 127"

  // The tower joins its spire, and their five stages hold 504 + 42⅓ + 147 + 62 + 48 m³.
  tab.click("Treat nearby points as one")
  expect shell_rows(tab)[1] == "Shell 2 | 21 | Closed | 803.33 m³"
}

test "a closed shell has no volume while its faces disagree" {
  expect shell_rows(open_with("{open_box}\nf 8 7 6 5"))
    == ["Shell 1 | 6 | Closed, faces disagree | None"]
}

test "a shell that's inside out says so beside its volume" {
  tab = open_tab("/")
  open_sample(tab, "Mill with hidden faults")

  // The chimney is 21 m tall, and tapers from 8.96 m² to 2.24 m².
  expect shell_rows(tab)[1] == "Shell 2 | 10 | Closed, faces inward | 109.76 m³"
}

test "a shell that cuts through itself keeps its figure, which is marked, and no other is" {
  swapped = hall.replace("v 10 8 6\nv 0 8 6", "v 0 8 6\nv 10 8 6")
  tab = open_with("{swapped}\n{box_from(at(20, 0, 0), at(22, 3, 5))}")
  expect shell_rows(tab)
    == ["Shell 1 | 6 | Closed | 240 m³ not to be trusted", "Shell 2 | 6 | Closed | 30 m³"]
  expect not tab.overflows_horizontally(css(".shells"))

  tab.click("Save report")
  [saved] = tab.downloads() else panic("there should be one download")
  expect saved.body.utf8_lossy().lines()[5..10] == [
    "Shell 1: 6 faces. Closed. 240 m³, not to be trusted.",
    "Shell 2: 6 faces. Closed. 30 m³.",
    "",
    "1. Faces cut through each other. Shell 1, at 4 faces.",
    "   Lines: 11–14",
  ]
}

test "shells that overlap each keep their own volume" {
  expect shell_rows(open_with("{hall}\n{box_from(at(8, 2, 0), at(14, 6, 3))}"))
    == ["Shell 1 | 6 | Closed | 480 m³", "Shell 2 | 6 | Closed | 72 m³"]
}
