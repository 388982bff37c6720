// Finds room beside each chosen point for its number, clear of the pins and of the other numbers.
import ./camera { Frame, Spot }

// These are in pixels, and allow for the dark outline that callouts.css gives each thing.
const letter_width = 8.0
const line_height = 16.0
const pin_radius = 16.0
const dot_radius = 5.0

// The ways to stand beside a point, best first. A y of 1 is below it.
const bearings: List<(F64, F64)> = [
  (1, 1), (-1, 1), (1, -1), (-1, -1), (1, 0), (-1, 0), (0, 1), (0, -1),
]

// A number stands further off only if it has to.
const gaps = [dot_radius, 14.0, 24.0]

pub data PointLabel { spot: Spot, numbers: Text }

// A line leads from a point's `spot` to the `edge` of its numbers.
pub data Lettering { numbers: Text, spot: Spot, edge: Spot, middle: Spot }

// A rectangle, by its middle and how far it reaches each way.
data Room { x: F64, y: F64, across: F64, down: F64 }

fn room_round(spot: Spot, radius: F64) -> Room {
  Room { x: spot.x, y: spot.y, across: radius, down: radius }
}

fn Room.area_shared_with(self, other: Room) -> F64 {
  length_shared(@x, @across, other.x, other.across) * length_shared(@y, @down, other.y, other.down)
}

fn length_shared(one: F64, reach: F64, other: F64, other_reach: F64) -> F64 {
  max(0.0, min(one + reach, other + other_reach) - max(one - reach, other - other_reach))
}

fn Room.area_outside(self, frame: Frame) -> F64 {
  (x, y) = (F64(frame.width) / 2.0, F64(frame.height) / 2.0)
  4.0 * @across * @down - @area_shared_with(Room { x, y, across: x, down: y })
}

// `pins` has the middle of each pin.
pub fn place_labels(labels: [PointLabel], pins: [Spot], frame: Frame) -> List<Lettering> {
  var taken = pins.map(pin => room_round(pin, pin_radius))
    + labels.map(label => room_round(label.spot, dot_radius))
  var placed = List<Lettering>()
  for label in labels {
    (across, down) = (F64(label.numbers.size) * letter_width / 2.0 + 2.0, line_height / 2.0)
    offers = gaps.flat_map(gap => bearings.map(((x, y)) => {
      edge = label.spot + Spot { x, y, z: 0.0 } * gap
      (edge, Room { x: edge.x + x * across, y: edge.y + y * down, across, down })
    }))

    // The lost area is rounded, so that a tie goes to the earlier offer.
    (edge, room) = offers.min_by(((_, offer)) => {
      lost = offer.area_outside(frame) + taken.sum(other => offer.area_shared_with(other))
      lost.round().to_int_clamped()
    }) else panic("there are bearings")

    middle = Spot { ..edge, x: room.x, y: room.y }
    placed.push(Lettering { numbers: label.numbers, spot: label.spot, edge, middle })
    taken.push(room)
  }

  placed
}
