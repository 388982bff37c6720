// Whether Mend is on, what has been chosen in it, and the copy that it proposes.
import ./inspection
import ./listing
import ./mending/change { Choices }
import ./mending/mend { Mend, MendedCopy }

pub var is_on = false
var choices = Choices {}

pub live mend: Mend? = if @is_on {
  Mend(inspection.opened, inspection.reach, inspection.is_merging, @choices)
} else {
  none
}

pub live mended: read MendedCopy? = @mend?.mended()

// The source's number for a line of the file that's drawn.
pub fn source_line(drawn: Int) -> Int? {
  if @mended is some(mended) { try mended.origins.get(drawn - 1) } else { drawn }
}

pub fn start_over() {
  @is_on = false
  @choices = Choices {}
}

// The choices are kept for coming back.
pub fn toggle() {
  @is_on = not @is_on
  listing.show(:source)
  inspection.set_chosen(none)
}

pub fn set_ticked(rim: [Size], is_ticked: Bool) {
  if is_ticked { @choices.unticked.swap_remove(rim) } else { @choices.unticked.add(rim) }
  inspection.set_chosen(none)
}

pub fn save() {
  file = @mend?.file_to_save() else return
  Files.download(Files.from_bytes(file.name, "application/octet-stream", file.bytes))
}
