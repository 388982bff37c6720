// What the person chooses in Mend, and what it does for them.
import ../rules/mesh { Mesh }

// `struck` has the first line of each face that's struck out.
pub data Choices { struck: Set<Int> = Set() }

pub type Deed =
  | struck
  | joined(point_count: Int)
  | shrunk
  | repeat
  | party_wall
  | crack(length: F64)

// `faces` and `points` are indexes into the revision's mesh, and `lines` are the source's.
pub data Change { deed: Deed, lines: List<Int>, faces: List<Size> = [], points: List<Size> = [] }

pub fn Change.to(mesh: Mesh, take deed: Deed, faces: [Size], points: [Size] = []) -> Change {
  Change { deed, lines: mesh.lines_of(points, faces), faces, points }
}
