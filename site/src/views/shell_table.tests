import test_tabs { BrowserTab, css, open_tab }
import ../steps { marked_lines, open_box, open_sample, open_with }

with test_tabs

fn shell_rows(tab: BrowserTab) -> List<Text> {
  tab.click(css("[role=tab]:last-of-type"))
  tab.texts(css(".shells tr:has(button.link) td")).chunks(4).map(cells => cells.join(" | "))
}

test "of the chapel's shells, only the closed ones have volumes" {
  tab = open_tab("/")

  // The porch is 4 m square, with eaves at 3 m and a ridge at 5 m.
  expect shell_rows(tab) == [
    "Shell 1 | 23 | Not closed | None",
    "Shell 2 | 13 | Not closed | None",
    "Shell 3 | 8 | Not closed | None",
    "Shell 4 | 7 | Closed | 64 m³",
    "Shell 5 | 7 | Not closed | None",
  ]

  expect not tab.overflows_horizontally(css(".shells"))
  tab.click("Shell 4")
  expect marked_lines(tab) == "121 122 123 124 125 126 127"

  // The tower joins its spire, and their five stages hold 504 + 42⅓ + 147 + 62 + 48 m³.
  tab.click("Treat nearby points as one")
  expect shell_rows(tab)[1] == "Shell 2 | 21 | Closed | 803.33 m³"
}

test "a closed shell has no volume while its faces disagree" {
  expect shell_rows(open_with("{open_box}\nf 8 7 6 5"))
    == ["Shell 1 | 6 | Closed, faces disagree | None"]
}

test "a shell that's inside out says so beside its volume" {
  tab = open_tab("/")
  open_sample(tab, "Mill with hidden faults")

  // The chimney is 21 m tall, and tapers from 8.96 m² to 2.24 m².
  expect shell_rows(tab)[1] == "Shell 2 | 10 | Closed, faces inward | 109.76 m³"
}
