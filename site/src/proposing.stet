// Whether Mend is on, what has been chosen in it, and the copy that it proposes.
import ./inspection
import ./listing
import ./mending/change { Choices }
import ./mending/mend { Mend, MendedCopy }

pub var is_on = false
var choices = Choices {}

pub live mend: Mend? = if @is_on {
  Mend(
    inspection.opened.value, inspection.as_written, inspection.reach, inspection.is_joining,
    @choices,
  )
} else {
  none
}

pub live mended: MendedCopy? = @mend?.mended()

// The source's number for a line of the file that's drawn.
pub fn source_line(drawn: Int) -> Int? {
  if @mended is some(mended) { try mended.origins.get(drawn - 1) } else { drawn }
}

// Only a face can be struck out, and it's known by its first line in the source.
pub live strikable = Set.of(if @is_on { inspection.opened.mesh.face_lines() } else { [] })

// The face that's picked, or the face line that a picked defect says was left out.
pub live picked_line: Int? = if drawn_line_picked() is some(line) {
  source_line(line)
} else {
  none
}

fn drawn_line_picked() -> Int? {
  if not @is_on { return none }
  match try inspection.chosen {
    :face(face) => inspection.drawn.mesh.faces[face].line
    :defect(index) => {
      :skipped(skipped) = inspection.findings.defects[index].kind else return none
      if skipped.reason.is_about_a_face() { skipped.line } else { none }
    }
    :shell(_) | :part(_) | :point(_) => none
  }
}

pub fn is_struck(line: Int) -> Bool { @choices.struck.has(line) }

pub fn start_over() {
  @is_on = false
  @choices = Choices {}
}

// The choices are kept for coming back.
pub fn toggle() {
  @is_on = not @is_on
  listing.show(:source)
  inspection.set_chosen(none)
}

pub fn set_struck(line: Int, is_out: Bool) {
  if is_out { @choices.struck.add(line) } else { @choices.struck.swap_remove(line) }
  inspection.set_chosen(none)
}

pub fn strike_picked() {
  if @picked_line is some(line) { set_struck(line, true) }
}

pub fn set_ticked(rim: [Size], is_ticked: Bool) {
  if is_ticked { @choices.unticked.swap_remove(rim) } else { @choices.unticked.add(rim) }
  inspection.set_chosen(none)
}

pub fn save() {
  file = @mend?.file_to_save() else return
  Files.download(Files.from_bytes(file.name, "application/octet-stream", file.bytes))
}
