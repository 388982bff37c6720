// Something that's wrong with a mesh, and where it is.
import ../rules/mesh { Mesh, Skipped }
import ../rules/sides { Side }

// Lengths are in meters, and areas in square meters.
pub type Kind =
  | skipped(Skipped)
  | hole(Hole)
  | crack(length: F64)
  | flap(length: F64)
  | sheet(area: F64)
  | seam(length: F64, width: F64, duplicates: Int)
  | reversed(area: F64)
  | inside_out
  | buried
  | crossing(shell: Size)
  | overlap(shell: Size, other: Size)
  | too_hollow
  | one_sided
  | flat
  | repeated
  | crowded_edge
  | doubled_edge
  | joined_seam(length: F64, duplicates: Int)
  | vanished

// The outer rim comes first, and then each courtyard's. A rim's sides are in order, each from where
// the last one ended. `length` is that of all the rims.
pub data Hole { area: F64, length: F64, rims: List<List<Side>> }

pub fn Hole.outer_rim(self) -> [Side] { @rims[0] }
pub fn Hole.yard_rims(self) -> [List<Side>] { @rims[1..] }

// A note tells what treating nearby points as one has done, and doesn't count against the mesh.
pub fn Kind.is_note(self) -> Bool { self is :joined_seam(_, _) | :vanished }

// `faces` and `points` are indexes into the mesh, in the file's order, and `sides` are the edges to
// draw. If it `is_cut_short`, some faces or overlaps may be missing.
pub data Defect {
  kind: Kind,
  faces: List<Size> = [],
  points: List<Size> = [],
  sides: List<Side> = [],
  is_cut_short: Bool = false,
}

pub fn Defect.along(take kind: Kind, sides: [Side]) -> Defect {
  faces = ascending(sides.map(side => side.face))
  Defect { kind, faces, points: ascending(sides.flat_map(side => [side.from, side.to])), sides }
}

// The lines of the file that are to blame.
pub fn Defect.lines(self, mesh: Mesh) -> List<Int> {
  if @kind is :skipped(skipped) { return mesh.lines_from(skipped.line) }
  mesh.lines_of(@points, @faces)
}

// Sorts indexes, and drops the repeats.
pub fn ascending(indexes: [Size]) -> List<Size> {
  var distinct = indexes.sorted()
  distinct.dedup()
  distinct
}
