// Turns edges into SVG paths, with the parts that can be seen kept apart from those that are
// hidden.
import ./camera { Frame, Lens, Spot }
import ./raster { Raster }
import ./scene { Segment }

const pixels_per_sample = 2.0

pub data Strokes { visible: Text = "", hidden: Text = "" }

pub fn stroke(segments: [Segment], lens: Lens, front: Raster, with_hidden: Bool = true) -> Strokes {
  var drawn = Strokes {}
  for (from, to) in segments {
    (start, end) = clip(lens.project(from), lens.project(to), lens.frame) else continue
    split_by_visibility(start, end, front, (a, b, shows) => {
      if shows {
        drawn.visible.add(line(a, b))
      } else if with_hidden {
        drawn.hidden.add(line(a, b))
      }
    })
  }

  drawn
}

// It always runs rightward, so that the dashes of a seam's two edges don't fill each other's gaps.
fn line(from: Spot, to: Spot) -> Text {
  (a, b) = if (from.x, from.y) <= (to.x, to.y) { (from, to) } else { (to, from) }
  "M{a.x.round_to(1)} {a.y.round_to(1)}L{b.x.round_to(1)} {b.y.round_to(1)}"
}

fn split_by_visibility(start: Spot, end: Spot, front: Raster, visit: fn(Spot, Spot, Bool)) {
  count = ((end - start).xy().length() / pixels_per_sample).ceil().to_int_clamped(1)
  step = (end - start) / F64(count)
  var run_start = start, shows = front.shows(start + step * 0.5)
  for i in 1..count {
    if front.shows(start + step * (F64(i) + 0.5)) == shows { continue }
    run_end = start + step * F64(i)
    visit(run_start, run_end, shows)
    (run_start, shows) = (run_end, not shows)
  }

  visit(run_start, end, shows)
}

// The part of a line that's in the frame.
fn clip(start: Spot, end: Spot, frame: Frame) -> (Spot, Spot)? {
  across = try shares_within(start.x, end.x, F64(frame.width))
  down = try shares_within(start.y, end.y, F64(frame.height))
  (first, last) = (max(across.0, down.0), min(across.1, down.1))
  if first < last { (start.mix(end, first), start.mix(end, last)) } else { none }
}

// The shares of the way from `start` to `end` between which it's from 0 to `limit`.
fn shares_within(start: F64, end: F64, limit: F64) -> (F64, F64)? {
  if start == end {
    return if 0.0 <= start <= limit { (0.0, 1.0) } else { none }
  }

  (a, b) = (-start / (end - start), (limit - start) / (end - start))
  (max(0.0, min(a, b)), min(1.0, max(a, b)))
}
