// Something that's wrong with a mesh, and where it is.
import ../rules/mesh { Mesh }
import ../rules/sides { Side }

// Lengths are in meters, and areas in square meters.
pub type Kind =
  | hole(area: F64, length: F64)
  | crack(length: F64)
  | flap(length: F64)
  | sheet(area: F64)
  | seam(length: F64, width: F64, duplicates: Int)
  | reversed(area: F64)
  | inside_out
  | buried
  | one_sided
  | flat

// `faces` and `points` are indexes into the mesh, in the file's order. A hole's `sides` go round
// its rim, each from where the last one ended.
pub data Defect {
  kind: Kind,
  faces: List<Size> = [],
  points: List<Size> = [],
  sides: List<Side> = [],
}

pub fn Defect.along(take kind: Kind, sides: [Side]) -> Defect {
  faces = ascending(sides.map(side => side.face))
  Defect { kind, faces, points: ascending(sides.flat_map(side => [side.from, side.to])), sides }
}

// The lines of the file that are to blame.
pub fn Defect.lines(self, mesh: Mesh) -> List<Int> {
  point_lines = @points.map(point => mesh.points[point].line)
  (point_lines + @faces.map(face => mesh.faces[face].line)).sorted()
}

// Sorts indexes, and drops the repeats.
pub fn ascending(indexes: [Size]) -> List<Size> {
  var distinct = indexes.sorted()
  distinct.dedup()
  distinct
}
