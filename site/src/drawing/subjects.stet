// What's drawn of a defect, and the places on it where its pin can stand.
import ../defects/defect { Defect }
import ../rules/geometry { area_vector, middle }
import ../rules/mesh { Position }
import ../rules/triangles { Triangle }
import ./scene { Panel, Scene, Segment }
import ./veils { veil_across }

// A pin has this many places to stand on each subject.
pub const perch_count = 256

// A hole's hatching, some faces as one panel, or some edges.
pub type Subject = hatching(Panel) | faces(Panel) | edges(List<Segment>)

// The first is what the pin usually stands on, and the second is for when none of that can be seen.
// There's none for a defect that isn't drawn, such as a line that was left out.
pub fn subjects_of(found: Defect, shown: Scene) -> List<Subject> {
  if found.kind is :hole(hole) { return [:hatching(veil_across(hole, shown))] }
  edges = found.sides.map(side => shown.segment(side))
  if found.kind is :sheet(_) { return [:edges(edges), :faces(as_one(found.faces, shown))] }
  if edges.is_empty() { subjects_of_faces(found.faces, shown) } else { [:edges(edges)] }
}

pub fn subjects_of_faces(faces: [Size], shown: Scene) -> List<Subject> {
  outlines = faces.flat_map(face => shown.panels[face].outline())
  if outlines.is_empty() { [] } else { [:faces(as_one(faces, shown)), :edges(outlines)] }
}

// It has the last face's corners and normal.
fn as_one(faces: [Size], shown: Scene) -> Panel {
  triangles = faces.reversed().flat_map(face => shown.panels[face].triangles)
  Panel { ..shown.panels[faces[faces.size - 1]], triangles }
}

pub fn Subject.outline(self) -> List<Segment> {
  match self {
    :hatching(panel) | :faces(panel) => panel.outline()
    :edges(segments) => segments
  }
}

// A place for a pin. On an edge, `along` is the edge's direction, and `to_end` how far off its
// nearer end is.
pub data Perch { place: Position, along: Position = Position.zero(), to_end: F64 = 0.0 }

// The first is the pin's home, and the others are for when that's covered, as by a porch. Any run
// of them is spread evenly.
pub fn Subject.perches(self, count: Size = perch_count) -> List<Perch> {
  match self {
    :hatching(veil) => perches_on_panel(veil, veil.triangles.size <= 2, count)
    :faces(panel) => perches_on_panel(panel, panel.corners.size <= 4, count)
    :edges(segments) => perches_on_edges(segments, count)
  }
}

// The middle of a panel that isn't plain may be outside it, but that of a triangle of it can't be.
fn perches_on_panel(panel: Panel, is_plain: Bool, count: Size) -> List<Perch> {
  first = panel.triangles[0]
  home = if is_plain { middle(panel.corners) } else { middle([first.0, first.1, first.2]) }
  ends = running_totals(panel.triangles.map(area_of))
  List.filled_by(count, i => {
    if i == 0 { return Perch { place: home } }

    // These are the steps of Roberts's R3 sequence, which leaves no clumps.
    (share, u, v) = (wrapped(i, 0.8191725), wrapped(i, 0.6710436), wrapped(i, 0.5497005))
    (a, b, c) = panel.triangles[index_at(ends, share)]
    Perch { place: a.mix(b.mix(c, v), u.sqrt()) }
  })
}

fn perches_on_edges(segments: [Segment], count: Size) -> List<Perch> {
  // The first view is from the southeast.
  home = segments.max_by(
    ((from, to)) => (from.mix(to, 0.5).x / 2.0 - from.mix(to, 0.5).y).ordered_bits()
  ) else panic("a subject has an edge")
  ends = running_totals(segments.map(((from, to)) => (to - from).length()))
  List.filled_by(count, i => {
    (from, to) = if i == 0 { home } else { segments[index_at(ends, wrapped(i, 0.7548777))] }
    share = if i == 0 { 0.5 } else { wrapped(i, 0.5698403) }
    Perch {
      place: from.mix(to, share),
      along: (to - from).normalize_or_zero(),
      to_end: (to - from).length() * min(share, 1.0 - share),
    }
  })
}

fn running_totals(amounts: [F64]) -> List<F64> {
  var total = 0.0, totals = List<F64>()
  for amount in amounts {
    total += amount
    totals.push(total)
  }

  totals
}

fn index_at(ends: [F64], share: F64) -> Int {
  ends.partition_point(end => end < share * ends[ends.size - 1])
}

fn wrapped(count: Int, step: F64) -> F64 { (F64(count) * step).floor_mod(1.0) }

pub fn area_of(triangle: Triangle) -> F64 {
  area_vector([triangle.0, triangle.1, triangle.2]).length()
}
