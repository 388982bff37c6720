// Tells whether two faces meet at an angle along an edge, or lie one on the other there.
import ./geometry { area_vector, hair, touching_distance }
import ./hull { touching_limit }
import ./mesh { Mesh, Position }
import ./model { polygon }
import ./sides { Side }
import ./surface { Surface }

// Faces that part at more than this many radians meet at an angle, however small they are.
const widest_fold = 0.1

// No more of a face's corners than this are looked at for each edge, since it may have thousands.
const most_corners = 32

// `areas` has each face's area vector, and `girths` the length of its outline.
pub type Folds { mesh: read Mesh, surface: read Surface, areas: List<Position>, girths: List<F64> }

pub fn Folds.new(mesh: read Mesh, surface: read Surface) -> Folds {
  areas = surface.faces.map(outline => area_vector(polygon(mesh, outline)))
  girths = surface.faces.map(outline => outline.sum(side => mesh.distance(side.from, side.to)))
  Folds { mesh, surface, areas, girths }
}

// The two sides are in the same place. Their faces lie together if they leave it the same way, and
// still touch where the shorter one ends. A sliver leaves it no way in particular.
pub fn Folds.lie_together(self, one: Side, other: Side) -> Bool {
  along = @run(one)
  (mine, theirs) = (@heading(one, along), @heading(other, along))
  angle = (mine - theirs).length()
  if angle > widest_fold { return false }
  depth = min(@depth(one, mine), @depth(other, theirs))
  depth > touching_distance and angle * depth <= touching_limit
}

// Whether any of these faces lies on one that it shares an edge with.
pub fn Folds.any_among(self, faces: [Size]) -> Bool {
  faces.any(face => {
    @surface.faces[face].any(side => @surface.along(side) is [a, b] and @lie_together(a, b))
  })
}

// Of the ways on from the end of a side, this is least for the one that turns furthest behind its
// face.
pub fn Folds.swerve(self, side: Side, from: Size, to: Size) -> F64 {
  way = (@mesh.position(to) - @mesh.position(from)).normalize_or_zero()
  @areas[side.face].normalize_or_zero().dot(way)
}

fn Folds.run(self, side: Side) -> Position { @mesh.position(side.to) - @mesh.position(side.from) }

// The way from a side into its face. It's the same if the face is reversed.
fn Folds.heading(self, side: Side, along: Position) -> Position {
  forward = if @run(side).dot(along) < 0.0 { -along } else { along }
  @areas[side.face].cross(forward).normalize_or_zero()
}

// How far a face goes from a side. Its area stands in for any corners that are passed over.
fn Folds.depth(self, side: Side, heading: Position) -> F64 {
  outline = @surface.faces[side.face]
  var depth = @areas[side.face].length() / max(@girths[side.face], hair)
  for i in 0..outline.size by outline.size.ceil_div(most_corners) {
    depth = max(depth, (@mesh.position(outline[i].from) - @mesh.position(side.from)).dot(heading))
  }

  depth
}
