// Paints a scene's faces, pixel by pixel. Its lines are drawn over that.
import ../rules/mesh { Position }
import ./camera { Lens }
import ./raster { Raster, nothing, scan }
import ./scene { Panel, Scene }

pub data Color { red: F64, green: F64, blue: F64 }
pub Color is vector

pub fn rgb(red: F64, green: F64, blue: F64) -> Color { Color { red, green, blue } }

// A face's colors, from each side. Stripes tell a defect by more than its color.
pub data Finish { front: Color, back: Color, is_striped: Bool = false }

// See-through stripes, which are hung across a hole.
pub data Veil { panel: Panel, color: Color }

const stripe_period = 10
const stripe_width = 3
const shadow_opacity: u8 = 70

// Each pixel's owner is the face that shows there.
pub fn find_front_faces(shown: Scene, lens: Lens) -> Raster {
  var front = Raster(lens.frame)
  for face, panel in shown.panels {
    for (a, b, c) in panel.triangles {
      front.fill(lens.project(a), lens.project(b), lens.project(c), i32(face))
    }
  }

  front
}

// Returns the red, green, blue and opacity of each pixel, row by row.
pub fn paint(
  shown: Scene,
  lens: Lens,
  front: Raster,
  finishes: [Finish],
  veils: [Veil],
) -> List<u8> {
  var pixels = List.filled(front.owners.size * 4, u8(0))
  if lens.back.z > 0.0 { paint_shadow(edit pixels, shown, lens, front) }
  paint_faces(
    edit pixels,
    front,
    List.filled_by(finishes.size, face => light(finishes[face], shown.panels[face].normal, lens)),
  )
  for veil in veils { paint_veil(edit pixels, veil, lens, front) }
  pixels
}

data Ink { red: u8, green: u8, blue: u8 }

fn Ink.new(color: Color) -> Ink {
  Ink { red: to_byte(color.red), green: to_byte(color.green), blue: to_byte(color.blue) }
}

fn to_byte(level: F64) -> u8 { u8(level.to_int_clamped(0, 255)) }

// A face's inks between its stripes and on them. The lamp is over the viewer's left shoulder.
fn light(finish: Finish, normal: Position, lens: Lens) -> (Ink, Ink) {
  is_front = normal.dot(lens.back) > 0.0
  lamp = lens.back * 0.83 + lens.up * 0.4 - lens.right * 0.39
  facing = if is_front { normal.dot(lamp) } else { -normal.dot(lamp) }
  lit = (if is_front { finish.front } else { finish.back }) * (0.72 + 0.3 * facing)
  (Ink(lit), Ink(if finish.is_striped { lit * 0.78 } else { lit }))
}

fn is_on_stripe(column: Int, row: Int) -> Bool { (column + row) % stripe_period < stripe_width }

fn paint_faces(edit pixels: List<u8>, front: Raster, inks: [(Ink, Ink)]) {
  width = front.frame.width
  for row in 0..front.frame.height {
    for column in 0..width {
      pixel = row * width + column
      owner = front.owners[pixel]
      if owner == nothing { continue }
      ink = if is_on_stripe(column, row) { inks[owner].1 } else { inks[owner].0 }
      pixels[4 * pixel] = ink.red
      pixels[4 * pixel + 1] = ink.green
      pixels[4 * pixel + 2] = ink.blue
      pixels[4 * pixel + 3] = 255
    }
  }
}

fn paint_shadow(edit pixels: List<u8>, shown: Scene, lens: Lens, front: Raster) {
  away = Position { x: -lens.right.y, y: lens.right.x, z: 0.0 }
  ray = Position { ..lens.right * 0.4 + away * 0.3, z: -1.0 }

  // The shadow reaches from each pixel up to this column, so that a tangle's thousands of shadows
  // needn't each be painted.
  (width, height) = (front.frame.width, front.frame.height)
  var reaches = List.filled(width * height, i32(0))
  for panel in shown.panels {
    for (a, b, c) in panel.triangles {
      scan(
        front.frame,
        lens.project(a + ray * (a.z - shown.ground)),
        lens.project(b + ray * (b.z - shown.ground)),
        lens.project(c + ray * (c.z - shown.ground)),
        (row, left, right, _, _) => {
          reaches[row * width + left] = max(reaches[row * width + left], i32(right))
        },
      )
    }
  }

  for row in 0..height {
    var reach = 0
    for column in 0..width {
      pixel = row * width + column
      reach = max(reach, Int(reaches[pixel]))
      if column < reach and front.owners[pixel] == nothing {
        pixels[4 * pixel + 3] = shadow_opacity
      }
    }
  }
}

fn paint_veil(edit pixels: List<u8>, veil: Veil, lens: Lens, front: Raster) {
  width = front.frame.width
  for (a, b, c) in veil.panel.triangles {
    front.each_in_front(lens.project(a), lens.project(b), lens.project(c), pixel => {
      share = if is_on_stripe(width - pixel % width, pixel / width) { 0.6 } else { 0.15 }
      blend(edit pixels[4 * pixel], veil.color.red, share)
      blend(edit pixels[4 * pixel + 1], veil.color.green, share)
      blend(edit pixels[4 * pixel + 2], veil.color.blue, share)
      blend(edit pixels[4 * pixel + 3], 255.0, share)
    })
  }
}

fn blend(edit level: u8, goal: F64, share: F64) {
  level = to_byte(F64(level) + (goal - F64(level)) * share)
}
