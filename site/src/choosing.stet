// Choosing something in one pane brings it into view in the others.
import ./defects/selection { Choice }
import ./inspection
import ./listing { Version }
import ./viewpoint

// A line that's scrolled to has this many pixels of the file above it.
const lead_in = 66.0

pub type Origin = findings | drawing | file | keys

// Choosing a thing again lets go of it.
pub fn choose(choice: Choice, origin: Origin) {
  if inspection.chosen == choice { inspection.set_chosen(none) } else { show(choice, origin) }
}

// A change is linked to the source's lines.
pub fn choose_change(index: Size) {
  if inspection.chosen_change == index { return inspection.set_chosen(none) }
  inspection.set_chosen_change(index)
  listing.show(:source)
  scroll_to_line(listing.marked[0])
  viewpoint.face_the_choice()
}

fn show(choice: Choice, origin: Origin) {
  inspection.set_chosen(choice)
  viewpoint.put_pin_back()
  own_line = if choice is :face(face) {
    listing.listed_line(inspection.drawn.mesh.faces[face].line)
  } else {
    none
  }

  if origin != :file and (own_line else listing.marked.first()) is some(line) {
    scroll_to_line(line)
  }

  if origin != :drawing { viewpoint.face_the_choice() }
  if origin != :findings and choice is :defect(index) { Window.reveal_row("defects", "{index}") }
}

// It goes round from either end to the other.
pub fn step_through_defects(step: Int) {
  count = inspection.findings.defects.size
  if count == 0 { return }
  from = if inspection.chosen is some(:defect(index)) { index } else if step > 0 { -1 } else { 0 }
  show(:defect((from + step).floor_mod(count)), :keys)
}

pub fn choose_at(x: F64, y: F64) {
  if viewpoint.front.owner_at(x, y) is some(face) {
    choose(:face(face), :drawing)
  } else {
    inspection.set_chosen(none)
  }
}

// On a narrow screen the file is further down the page, so the page has to scroll too.
pub fn go_to_line(line: Int, version: Version) {
  listing.show(version)
  Window.scroll_into_view("lines")
  scroll_to_line(line)
}

fn scroll_to_line(line: Int) { Window.scroll_to_row("lines", "{line}", -lead_in) }
