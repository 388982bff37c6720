// What the person chooses in Mend, and what it does for them.
import ../rules/mesh { Mesh }
import ../rules/sides { Side }

// `struck` has the first line of each face that's struck out. A fill that's `unticked` is known by
// its rims' points, which stay the same while other choices come and go.
pub data Choices { struck: Set<Int> = Set(), unticked: Set<List<Size>> = Set() }

// A shell is `spared` from being turned if it may be a hollow. Nor is one turned that's `folded`
// flat on itself.
pub type Deed =
  | struck
  | joined(point_count: Int)
  | shrunk
  | repeat
  | party_wall
  | crack(length: F64)
  | fill(area: F64, face_count: Int)
  | unticked(area: F64)
  | left_open(Obstacle)
  | turned
  | turned_shell
  | spared
  | folded

// What has become of a face or a line.
pub type Mark = kept | changed | new | removed

pub fn Deed.mark(self) -> Mark {
  match self {
    :struck | :shrunk | :repeat | :party_wall => :removed
    :joined(_) | :crack(_) | :turned | :turned_shell => :changed
    :fill(_, _) => :new
    :unticked(_) | :left_open(_) | :spared | :folded => :kept
  }
}

// Why a hole can't be filled.
pub type Obstacle = line_left_out | seam | crossing | bend | nested

// `faces` and `points` are indexes into the revision's mesh, and `lines` are the source's. A hole
// that stays open has its rims in `sides`.
pub data Change {
  deed: Deed,
  lines: List<Int>,
  faces: List<Size> = [],
  points: List<Size> = [],
  sides: List<Side> = [],
}

pub fn Change.to(mesh: Mesh, take deed: Deed, faces: [Size], points: [Size] = []) -> Change {
  Change { deed, lines: mesh.lines_of(points, faces), faces, points }
}
