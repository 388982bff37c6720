// A depth buffer, which works out what's in front at each pixel. Sorting whole faces by distance
// would be simpler, but goes wrong for a chimney on a roof or a porch against a long wall.
import ./camera { Frame, Spot }

pub const nothing = -1

// Of two faces in one plane the first is kept, so that they don't flicker.
const tie = 0.01

// An edge shows unless something is this many pixels nearer.
const edge_slack = 1.5

// Each row is cut into strips of this many pixels. In a tangled file, thousands of large faces lie
// behind each strip, and are passed over a strip at a time.
const strip_width = 16

// `owners` has the number that each pixel was filled with, row by row. No pixel of a strip is
// further off than its `floors` entry.
pub type Raster {
  pub readonly frame: Frame,
  pub readonly owners: List<i32>,
  nearness: List<F32>,
  floors: List<F32>,
}

pub fn Raster.new(frame: Frame) -> Raster {
  count = frame.width * frame.height
  Raster {
    frame,
    owners: List.filled(count, i32(nothing)),
    nearness: List.filled(count, -F32.infinity()),
    floors: List.filled(frame.height * frame.width.ceil_div(strip_width), -F32.infinity()),
  }
}

pub fn Raster.fill(edit self, a: Spot, b: Spot, c: Spot, owner: i32) {
  strips = @frame.width.ceil_div(strip_width)
  scan(@frame, a, b, c, (row, left, right, first_z, slope) => {
    start = row * @frame.width
    for strip in left / strip_width..right.ceil_div(strip_width) {
      from = max(left, strip * strip_width)
      to = min(right, (strip + 1) * strip_width)
      nearest = first_z + F64(if slope > 0.0 { to - 1 } else { from }) * slope
      if nearest <= F64(@floors[row * strips + strip]) + tie { continue }
      var floor = F32.infinity()
      for column in from..to {
        z = first_z + F64(column) * slope
        if z > F64(@nearness[start + column]) + tie {
          @nearness[start + column] = F32(z)
          @owners[start + column] = owner
        }

        if @nearness[start + column] < floor { floor = @nearness[start + column] }
      }

      if to - from == strip_width { @floors[row * strips + strip] = floor }
    }
  })
}

// Visits the pixels where this triangle would show, without filling them.
pub fn Raster.each_in_front(self, a: Spot, b: Spot, c: Spot, visit: fn(Int)) {
  scan(@frame, a, b, c, (row, left, right, first_z, slope) => {
    for column in left..right {
      pixel = row * @frame.width + column
      if first_z + F64(column) * slope > F64(@nearness[pixel]) - tie { visit(pixel) }
    }
  })
}

pub fn Raster.owner_at(self, x: F64, y: F64) -> Size? {
  column = try x.floor().to_int(0, @frame.width - 1)
  row = try y.floor().to_int(0, @frame.height - 1)
  Size.of(@owners[row * @frame.width + column])
}

// An edge lies between pixels, so it shows if any of the four round it leaves it uncovered.
pub fn Raster.shows(self, spot: Spot) -> Bool {
  left = (spot.x - 0.5).floor().to_int_clamped(0, @frame.width - 2)
  top = (spot.y - 0.5).floor().to_int_clamped(0, @frame.height - 2)
  above = top * @frame.width + left
  below = above + @frame.width
  farthest =
    min(min(@nearness[above], @nearness[above + 1]), min(@nearness[below], @nearness[below + 1]))
  F64(farthest) <= spot.z + edge_slack
}

// Visits each row, with the columns from which and up to which its pixels' middles are in a
// triangle. The triangle's nearness at column 0 comes next, and then what each column adds to that.
pub fn scan(frame: Frame, a: Spot, b: Spot, c: Spot, visit: fn(Int, Int, Int, F64, F64)) {
  normal = (b - a).cross(c - a)
  if normal.z.abs() < 1.0e-9 { return }
  (slope_x, slope_y) = (-normal.x / normal.z, -normal.y / normal.z)
  top = first_pixel_from(min(a.y, min(b.y, c.y)), frame.height)
  bottom = first_pixel_from(max(a.y, max(b.y, c.y)), frame.height)
  for row in top..bottom {
    y = F64(row) + 0.5
    (ab, bc, ca) = (crossing(a, b, y), crossing(b, c, y), crossing(c, a, y))
    left = first_pixel_from(ab.min_ignoring_nan(bc).min_ignoring_nan(ca), frame.width)
    right = first_pixel_from(ab.max_ignoring_nan(bc).max_ignoring_nan(ca), frame.width)
    first_z = a.z + (y - a.y) * slope_y + (0.5 - a.x) * slope_x
    if left < right { visit(row, left, right, first_z, slope_x) }
  }
}

fn first_pixel_from(place: F64, limit: Int) -> Int { (place - 0.5).ceil().to_int_clamped(0, limit) }

// Where a side crosses the height `y`, or NaN if it doesn't. It's worked out from the upper end, so
// that the triangles on either side get just the same answer, and leave no pixel between them.
fn crossing(a: Spot, b: Spot, y: F64) -> F64 {
  if a.y <= y < b.y { return a.x + (b.x - a.x) * (y - a.y) / (b.y - a.y) }
  if b.y <= y < a.y { return b.x + (a.x - b.x) * (y - b.y) / (a.y - b.y) }
  F64.nan()
}
