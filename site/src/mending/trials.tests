// Mends a file for a test, and says what came of it.
import ../defects/report { Report }
import ../reading/source { Source }
import ../rules/mesh { Position }
import ../samples/files { hall }
import ../wording/defect_words { figures, title }
import ../wording/measures { area_text }
import ./change { Choices, Deed }
import ./mend { Mend }

// `deeds` has each change's name and lines.
pub data Trial { deeds: List<Text>, text: Text, differs: Bool }

pub fn mend_of(
  bytes: [u8],
  struck: [Int] = [],
  is_joining: Bool = false,
  unticked: [List<Size>] = [],
) -> Mend {
  opened = Source.read("test", bytes) catch _ { panic("the file was refused") }
  Mend(opened, Report.as_written(opened.mesh, 0.001), 0.001, is_joining, Choices {
    struck: Set.of(struck),
    unticked: Set.of(unticked),
  })
}

pub fn trial(bytes: [u8], struck: [Int] = [], is_joining: Bool = false) -> Trial {
  made = mend_of(bytes, struck: struck, is_joining: is_joining)
  :ready(mended) = made.proposal else panic("there's no copy")
  Trial {
    deeds: made.changes.map(change => {
      "{name_of(change.deed)}: {change.lines.map(line => "{line}").join(" ")}"
    }),
    text: mended.file.bytes.utf8_lossy(),
    differs: made.differs,
  }
}

fn name_of(deed: Deed) -> Text {
  match deed {
    :fill(area, _) => "fill of {area_text(area)}"
    :left_open(obstacle) => "left for {obstacle.name}"
    else => deed.name
  }
}

// The hall with a line replaced, or deleted if there's no text.
pub fn hall_with(edits: [(Int, Str)]) -> Text {
  var lines = hall.lines().map(line => Text(line))
  for (line, text) in edits { lines[line - 1] = text }
  lines.filter(line => not line.is_empty()).join("\n")
}

// A box that's written as the hall is, after this many points.
pub fn box_after(point_count: Int, low: Position, high: Position, is_hollow: Bool = false) -> Text {
  points = [low.z, high.z].flat_map(z => {
    [(low.x, low.y), (high.x, low.y), (high.x, high.y), (low.x, high.y)].map(
      ((x, y)) => "v {x} {y} {z}"
    )
  })

  faces = hall.lines()[8..].map(line => {
    var numbers = line.words().list()[1..].map(word => "{(word.to_int() else 0) + point_count}")
    if is_hollow { numbers.reverse() }
    "f {numbers.join(" ")}"
  })

  (points + faces).join("\n")
}

// A box that's written as the hall is, less its floor.
pub fn floorless_after(point_count: Int, low: Position, high: Position) -> Text {
  lines = box_after(point_count, low, high).lines()
  (lines[..8] + lines[9..]).join("\n")
}

// Each defect's title and figures.
pub fn described(text: Str) -> List<Text> {
  mesh = Source.read("test", text).mesh catch _ { panic("the file was refused") }
  Report.as_written(mesh, 0.001).defects.map(found => "{title(found)}: {figures(found, mesh)}")
}
