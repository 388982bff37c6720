// The ticket's plot, and what's listed for a file's parts.
import ../defects/report { Report }
import ../mending/trials { box_after }
import ../reading/source { Source }
import ../rules/boxes { at }
import ../samples/files { hall }
import ../wording/measures { volume_text }
import ./parts { Part, find_parts }

// The house's faces are on lines 10 to 15, and the garage's on lines 25 to 30.
pub const house: Text = "o House\n{hall}"
pub const garage: Text = box_after(8, at(12, 0, 0), at(18, 5, 3))
pub const plot: Text = "{house}\no Garage\n{garage}"

pub fn parts_in(bytes: [u8], is_joining: Bool = false) -> List<Part> {
  opened = Source.read("test", bytes) catch _ { panic("the file was refused") }
  written = Report.as_written(opened.mesh, 0.001)
  find_parts(opened, if is_joining { Report.merged(opened.mesh, 0.001, written) } else { written })
}

// Each part's name, its number of faces and its figure.
pub fn listed(bytes: [u8], is_joining: Bool = false) -> List<Text> {
  parts_in(bytes, is_joining: is_joining).map(part => {
    figure = match part.figure {
      :given(volume, shares_space) => volume_text(volume)
        + if shares_space { " shared" } else { "" }
      :withheld(doubt) => Text(doubt.name)
    }

    "{part.name}: {part.faces.size}, {figure}"
  })
}
