// A grid on the ground, which gives a sense of the building's size.
import ../rules/mesh { Position }
import ./scene { Scene, Segment }

const radius = 1.05

// A round length that makes from about 10 to 25 squares across.
pub fn grid_meters(shown: Scene) -> F64 {
  most = shown.meters / 4.5
  power = F64(10).pow(most.log10().floor())
  power * ([5.0, 2.0].first_where(factor => factor * power <= most) else 1.0)
}

pub fn grid_lines(shown: Scene) -> List<Segment> {
  (step, z) = (grid_meters(shown) / shown.meters, shown.ground)
  count = (radius / step).floor().to_int_clamped()
  var lines = List<Segment>()
  for i in -count..=count {
    offset = F64(i) * step
    half = max(0.0, radius * radius - offset * offset).sqrt()
    lines.push((Position { x: offset, y: -half, z }, Position { x: offset, y: half, z }))
    lines.push((Position { x: -half, y: offset, z }, Position { x: half, y: offset, z }))
  }

  lines
}
