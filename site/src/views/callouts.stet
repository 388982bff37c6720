// What's written on the drawing: each defect's number, and the numbers of the chosen points.
import ../drawing/aiming { pin_place }
import ../drawing/camera { Spot }
import ../drawing/lettering { PointLabel, place_labels }
import ../inspection
import ../viewpoint
import ./pin { Pin }

// More than these would hide the building.
const most_pins = 30
const most_points = 40

// Things that are fewer pixels apart than these would overlap.
const pin_room = 25.0
const point_room = 14.0

data Flag { key index: Size, foot: Spot, head: Spot, is_hidden: Bool }

pub view Callouts() {
  live places = pinned_defects().filter_map(index => {
    found = inspection.findings.defects[index]
    (index, try pin_place(found, viewpoint.shown, perch: viewpoint.perch_of(index)))
  })

  live flags = plant_flags(@places.map(((index, place)) => (index, viewpoint.lens.project(place))))
  live labels = place_labels(label_points(), @flags.map(flag => flag.head), viewpoint.frame)

  <div class="callouts">
    <svg aria-hidden="true">
      for flag in @flags {
        <line x1={flag.foot.x} y1={flag.foot.y} x2={flag.head.x} y2={flag.head.y}/>
      }
      for i, label in @labels key i {
        <path d="M{label.spot.x} {label.spot.y}L{label.edge.x} {label.edge.y}"/>
        <circle cx={label.spot.x} cy={label.spot.y} r="4"/>
      }
    </svg>
    for flag in @flags {
      // The list has the same buttons, so the Tab key skips these.
      <span
        class="flag"
        class.behind={flag.is_hidden}
        style.left="{flag.head.x}px"
        style.top="{flag.head.y}px"
      >
        <Pin index={flag.index} origin={:drawing} tabindex="-1"/>
      </span>
    }
    // A number that has found no room is written over the pins.
    <svg aria-hidden="true">
      for i, label in @labels key i {
        <text x={label.middle.x} y={label.middle.y}>{label.numbers}</text>
      }
    </svg>
  </div>
}

fn pinned_defects() -> List<Size> {
  var indexes =
    List.filled_by(min(inspection.findings.defects.size, most_pins), index => Size(index))
  if inspection.chosen is some(:defect(index)) and index >= most_pins { indexes.push(index) }
  indexes
}

// Each pin stands on a pole that's tall enough to clear the pins before it.
fn plant_flags(feet: [(Size, Spot)]) -> List<Flag> {
  var flags = List<Flag>()
  for (index, foot) in feet {
    var head = Spot { ..foot, y: foot.y - pin_room }
    for _ in flags {
      if flags.all(other => (other.head - head).xy().length() >= pin_room) { break }
      head.y -= pin_room
    }

    flags.push(Flag { index, foot, head, is_hidden: not viewpoint.front.shows(foot) })
  }

  flags
}

// Points in one place share a label, which is how a seam's duplicates show.
fn label_points() -> List<PointLabel> {
  var labels = List<PointLabel>()
  if inspection.lit.points.size > most_points { return labels }
  for point in inspection.lit.points {
    spot = viewpoint.lens.project(viewpoint.shown.point(point))
    number = "#{inspection.drawn.mesh.points[point].number}"
    if labels.find_where(label => (label.spot - spot).xy().length() < point_room) is some(near) {
      labels[near].numbers.add(" {number}")
    } else {
      labels.push(PointLabel { spot, numbers: number })
    }
  }

  labels
}
