// Buildings to try the page on.
import ../reading/source { Source }

const chapel_text: Str = embed "chapel.obj"
const town_house_text: Str = embed "town-house.obj"
const mill_text: Str = embed "mill.obj"
const courtyard_text: Str = embed "courtyard.off"

pub table Sample | title: Str                        | file_name: Str   | text: Str {
  chapel         | "Chapel with a bit of everything" | "chapel.obj"     | chapel_text
  town_house     | "Town house with only seams"      | "town-house.obj" | town_house_text
  mill           | "Mill with hidden faults"         | "mill.obj"       | mill_text
  courtyard      | "Courtyard block that's sound"    | "courtyard.off"  | courtyard_text
}

pub fn Sample.open(self) -> Source {
  Source.read(@file_name, @text) catch _ { panic("a sample can't be read") }
}
