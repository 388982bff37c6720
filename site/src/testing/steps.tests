// Steps and files that the page's tests share.
import test_tabs { BrowserTab, css, open_tab, wait }

// A box of 2 m by 3 m by 5 m, with no lid. Its points are on lines 1 to 8, and its floor and its
// south, east, north and west walls on lines 9 to 13.
pub const open_box = """
  v 0 0 0
  v 2 0 0
  v 2 3 0
  v 0 3 0
  v 0 0 5
  v 2 0 5
  v 2 3 5
  v 0 3 5
  f 1 4 3 2
  f 1 2 6 5
  f 2 3 7 6
  f 3 4 8 7
  f 4 1 5 8
  """

pub const closed_box = "{open_box}\nf 5 6 7 8"

pub fn drop_file(tab: BrowserTab, name: Str, bytes: [u8]) {
  tab.add_file(name, "text/plain", bytes)
  tab.drop_files(css(".app"), [name])
  wait(100ms)
}

pub fn open_with(text: Str) -> BrowserTab {
  tab = open_tab("/")
  drop_file(tab, "box.obj", text)
  tab
}

pub fn open_sample(tab: BrowserTab, title: Str) {
  tab.click("Samples")
  tab.click(title)
}

// The headline, and then the volume if there is one.
pub fn verdict(tab: BrowserTab) -> List<Text> { tab.texts(css(".verdict h2, .verdict .volume")) }

pub fn defect_titles(tab: BrowserTab) -> List<Text> { tab.texts(css(".defect .summary strong")) }

pub fn choose_defect(tab: BrowserTab, title: Str) {
  tab.click(css(".defect .summary strong", text: title))
  wait(1s)
}

pub fn marked_lines(tab: BrowserTab) -> Text { tab.texts(css(".marked .line-number")).join(" ") }

// Saves the mended copy, and returns its name and its text.
pub fn save_copy(tab: BrowserTab) -> (Text, Text) {
  tab.click("Save the copy")
  saved = tab.downloads().last() else panic("there should be a download")
  (saved.name, saved.body.utf8_lossy())
}

// Each change's title, and the words under it.
pub fn changes(tab: BrowserTab) -> List<Text> {
  tab.texts(css(".change .summary :is(strong, small)"))
}

pub fn choose_change(tab: BrowserTab, title: Str) {
  tab.click(css(".change .summary strong", text: title))
  wait(1s)
}

// Turns to the list of parts, and returns its rows.
pub fn part_rows(tab: BrowserTab) -> List<Text> {
  tab.click(css("[role=tab]:last-of-type"))
  tab.texts(css(".parts tr:has(button.link) td")).chunks(3).map(cells => cells.join(" | "))
}
