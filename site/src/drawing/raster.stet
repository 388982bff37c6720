// A depth buffer, which works out what's in front at each pixel. Sorting whole faces by distance
// would be simpler, but goes wrong for a chimney on a roof or a porch against a long wall.
import ./camera { Frame, Spot }

pub const nothing = -1

// Of two faces in one plane the first is kept, so that they don't flicker.
const tie = 0.01

// An edge shows unless something is this many pixels nearer.
const edge_slack = 1.5

// `owners` has the number that each pixel was filled with, row by row.
pub type Raster { pub readonly frame: Frame, pub readonly owners: List<i32>, nearness: List<F32> }

pub fn Raster.new(frame: Frame) -> Raster {
  count = frame.width * frame.height
  Raster {
    frame,
    owners: List.filled(count, i32(nothing)),
    nearness: List.filled(count, -F32.infinity()),
  }
}

pub fn Raster.fill(edit self, a: Spot, b: Spot, c: Spot, owner: i32) {
  scan(@frame, a, b, c, (pixel, z) => {
    if z > F64(@nearness[pixel]) + tie {
      @nearness[pixel] = F32(z)
      @owners[pixel] = owner
    }
  })
}

// Visits the pixels where this triangle would show, without filling them.
pub fn Raster.each_in_front(self, a: Spot, b: Spot, c: Spot, visit: fn(Int)) {
  scan(@frame, a, b, c, (pixel, z) => {
    if z > F64(@nearness[pixel]) - tie { visit(pixel) }
  })
}

pub fn Raster.owner_at(self, x: F64, y: F64) -> Size? {
  column = try x.floor().to_int(0, @frame.width - 1)
  row = try y.floor().to_int(0, @frame.height - 1)
  Size.of(@owners[row * @frame.width + column])
}

// An edge lies between pixels, so it shows if any of the four round it leaves it uncovered.
pub fn Raster.shows(self, spot: Spot) -> Bool {
  left = (spot.x - 0.5).floor().to_int_clamped(0, @frame.width - 2)
  top = (spot.y - 0.5).floor().to_int_clamped(0, @frame.height - 2)
  above = top * @frame.width + left
  below = above + @frame.width
  farthest =
    min(min(@nearness[above], @nearness[above + 1]), min(@nearness[below], @nearness[below + 1]))
  F64(farthest) <= spot.z + edge_slack
}

// Visits each pixel whose middle is in a triangle, with the triangle's nearness there.
fn scan(frame: Frame, a: Spot, b: Spot, c: Spot, visit: fn(Int, F64)) {
  normal = (b - a).cross(c - a)
  if normal.z.abs() < 1.0e-9 { return }
  (slope_x, slope_y) = (-normal.x / normal.z, -normal.y / normal.z)
  top = first_pixel_from(min(a.y, min(b.y, c.y)), frame.height)
  bottom = first_pixel_from(max(a.y, max(b.y, c.y)), frame.height)
  for row in top..bottom {
    y = F64(row) + 0.5
    (ab, bc, ca) = (crossing(a, b, y), crossing(b, c, y), crossing(c, a, y))
    left = first_pixel_from(ab.min_ignoring_nan(bc).min_ignoring_nan(ca), frame.width)
    right = first_pixel_from(ab.max_ignoring_nan(bc).max_ignoring_nan(ca), frame.width)
    first_z = a.z + (y - a.y) * slope_y + (0.5 - a.x) * slope_x
    start = row * frame.width
    for column in left..right { visit(start + column, first_z + F64(column) * slope_x) }
  }
}

fn first_pixel_from(place: F64, limit: Int) -> Int { (place - 0.5).ceil().to_int_clamped(0, limit) }

// Where a side crosses the height `y`, or NaN if it doesn't. It's worked out from the upper end, so
// that the triangles on either side get just the same answer, and leave no pixel between them.
fn crossing(a: Spot, b: Spot, y: F64) -> F64 {
  if a.y <= y < b.y { return a.x + (b.x - a.x) * (y - a.y) / (b.y - a.y) }
  if b.y <= y < a.y { return b.x + (a.x - b.x) * (y - b.y) / (a.y - b.y) }
  F64.nan()
}
