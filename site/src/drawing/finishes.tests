import ../defects/report { Report }
import ../rules/geometry { area_vector }
import ../rules/screen { Screen }
import ../testing/meshes { Turn, add_point, at, floorless_plots, placed }

type Plot = (Int, Int)
type Inner = Int where 1 <= it <= 5
type Yards = List<(Inner, Inner)> where it.size <= 12

const steps: List<Plot> = [(0, -1), (1, 0), (0, 1), (-1, 0)]

// A block of 7 by 7 plots, less its yards. A yard is left out if it would pinch a corner.
fn built_plots(yards: Yards) -> List<Plot> {
  var built = List.filled_by(49, i => (i % 7, i / 7))
  for (x, y) in yards {
    pinches = [(1, 1), (1, -1), (-1, 1), (-1, -1)].any(((dx, dy)) => {
      not built.has((x + dx, y + dy)) and built.has((x + dx, y)) and built.has((x, y + dy))
    })

    if not pinches { built.retain(plot => plot != (x, y)) }
  }

  built
}

test "each shell's missing floor is one hole, and just what's missing is counted and hatched" (
  yards: Yards,
  turn: Turn,
) {
  built = built_plots(yards)
  var mesh = floorless_plots(built)

  // A point that no face uses marks the middle of each plot's floor.
  plots = List.filled_by(49, i => (i % 7, i / 7))
  for (x, y) in plots {
    add_point(edit mesh, at(2.0 * F64(x) + 0.9, 3.0 * F64(y) + 1.6, 0))
  }

  mesh = placed(mesh, turn)
  findings = Report.as_written(mesh, 0.001)
  expect findings.defects.size == findings.model.shells.size

  var area = 0.0, length = 0.0
  for found in findings.defects {
    :hole(hole) = found.kind else panic("that defect isn't a hole")
    (area, length) = (area + hole.area, length + hole.length)
  }

  walls = built.flat_map(((x, y)) => steps.filter(((dx, dy)) => not built.has((x + dx, y + dy))))
  expect (area - 6.0 * F64(built.size)).abs() < 0.2
  expect (length - walls.sum(((dx, _)) => if dx == 0 { 2.0 } else { 3.0 })).abs() < 0.1
  expect findings.defects.sum(found => found.sides.size) == walls.size

  shown = Scene(mesh, findings.model)
  triangles = hang_veils(shown, findings.defects).flat_map(veil => veil.panel.triangles)
  hatched = triangles.sum(((a, b, c)) => area_vector([a, b, c]).length())
  expect (hatched * shown.meters * shown.meters - area).abs() < 0.01
  veils = Screen(triangles)
  for i, plot in plots {
    expect veils.is_within(0.01 / shown.meters, shown.point(128 + i)) == built.has(plot)
  }
}
