// A building made ready to draw: stood upright, scaled to fit a ball of radius 1, and cut into
// triangles.
import extra/space { Bounds }
import ../rules/geometry { area_vector }
import ../rules/mesh { Mesh, Position }
import ../rules/model { Model }
import ../rules/sides { Side }
import ../rules/triangles { Triangle, triangulate }

// Maps have Z up, and most modeling programs have Y up.
pub type UpAxis = z | y

pub data Panel { corners: List<Position>, normal: Position, triangles: List<Triangle> }
pub type Segment = (Position, Position)

// `places` and `users` are by point, and a user is one of the faces that have it. `shifts` and
// `panels` are by face, and a shift is how far that face's shell has been pulled from the others.
// `meters` is how long one of the scene's units really is.
pub type Scene {
  places: List<Position>,
  users: List<Size?>,
  shifts: List<Position>,
  pub readonly panels: List<Panel> = [],
  pub readonly edges: List<Segment> = [],
  pub readonly ground: F64,
  pub readonly meters: F64,
}

// A `spread` of 1 doubles the distances between the shells' middles.
pub fn Scene.new(mesh: Mesh, judged: Model, up: UpAxis = :z, spread: F64 = 0.0) -> Scene {
  upright = mesh.points.map(point => stand_up(point.position, up))
  shifts = pull_apart(judged, upright, spread)
  var bounds = Bounds.empty<F64>(), users: List<Size?> = List.filled(upright.size, none)
  for i, face in mesh.faces {
    for corner in face.corners {
      bounds = bounds.expand_to_point(upright[corner] + shifts[i])
      users[corner] = i
    }
  }

  meters = max(bounds.size().length() / 2.0, 1.0e-9)
  var made = Scene {
    places: upright.map(position => (position - bounds.center()) / meters),
    users,
    shifts: shifts.map(shift => shift / meters),
    ground: -bounds.size().z / 2.0 / meters,
    meters,
  }

  made.panels = judged.surface.faces.map(outline => made.panel(outline))
  made.edges = judged.surface.edges.map((_, along) => made.segment(along[0]))
  made
}

// This is a quarter turn and not a swap of two axes, which would turn every face inside out.
fn stand_up(position: Position, up: UpAxis) -> Position {
  match up {
    :z => position
    :y => Position { x: position.x, y: -position.z, z: position.y }
  }
}

fn pull_apart(judged: Model, upright: [Position], spread: F64) -> List<Position> {
  faces = judged.surface.faces
  middles = judged.shells.map(shell => {
    Bounds.from_points(shell.faces.flat_map(face => faces[face].map(side => upright[side.from])))
      .center()
  })

  center = Bounds.from_points(middles).center()
  var shifts = List.filled(faces.size, Position.zero())
  for i, shell in judged.shells {
    for face in shell.faces { shifts[face] = (middles[i] - center) * spread }
  }

  shifts
}

// A point may be in several shells, so where it's drawn depends on the face.
pub fn Scene.place(self, face: Size, point: Size) -> Position { @places[point] + @shifts[face] }

pub fn Scene.point(self, point: Size) -> Position {
  if @users[point] is some(face) { @place(face, point) } else { @places[point] }
}

pub fn Scene.segment(self, side: Side) -> Segment {
  (@place(side.face, side.from), @place(side.face, side.to))
}

pub fn Scene.panel(self, outline: [Side]) -> Panel {
  corners = outline.map(side => @place(side.face, side.from))
  Panel {
    normal: area_vector(corners).normalize_or_zero(),
    triangles: triangulate(corners, meters: @meters),
    corners,
  }
}

pub fn Panel.outline(self) -> List<Segment> {
  List.filled_by(@corners.size, i => (@corners[i], @corners[(i + 1) % @corners.size]))
}
