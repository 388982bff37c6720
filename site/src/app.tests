import math { tau }
import test_tabs { css, open_tab, wait }
import ./testing/steps { defect_titles, open_with, verdict }

with test_tabs

// A ring 20 m in radius and 16 m thick, of 2 × count² triangles that each have their own points.
fn ring_of_triangles(count: Int) -> Text {
  var text = ""
  for i in 0..count {
    for j in 0..count {
      for (di, dj) in [(0, 0), (1, 0), (1, 1), (0, 0), (1, 1), (0, 1)] {
        around = F64((i + di) % count) * tau / F64(count)
        over = F64((j + dj) % count) * tau / F64(count)
        radius = 20.0 + 8.0 * over.cos()
        (x, y) = (85_000.0 + radius * around.cos(), 447_000.0 + radius * around.sin())
        text.add("v {x.to_fixed(3)} {y.to_fixed(3)} {(8.0 * over.sin()).to_fixed(3)}\n")
      }

      text.add("f -6 -5 -4\nf -3 -2 -1\n")
    }
  }

  text
}

test "20,000 loose triangles are one seam, which is drawn again once they've stopped turning" {
  set_time_limit(120s)
  tab = open_with(ring_of_triangles(100))
  expect defect_titles(tab) == ["Seam of duplicate points"] and tab.is_visible("Shells (20,000)")
  seams = css(".family-seam .in-front")
  tab.press_in(css(".drawing"), "left")
  expect tab.attribute(seams, "d") == ""
  wait(300ms)
  expect tab.attribute(seams, "d")?.starts_with("M") == true

  // With 100 sides each way, it holds 20 × 32 × (100 sin 3.6°)² = 25,232.96 m³, before its
  // coordinates are rounded to the millimeter.
  tab.click("Treat nearby points as one")
  volume = verdict(tab)[1].replace(",", "").replace(" m³", "").to_float() else 0.0
  expect (volume - 25_232.96).abs() < 0.5
}

test "a file that's too large is refused before it's read" {
  set_time_limit(120s)
  tab = open_with("#".repeat(5_000_001))
  expect tab.has_text(css(".problem"), "box.obj is over 5 MB.")
}

test "clicking and typing at random breaks nothing" {
  set_time_limit(120s)
  open_tab("/").run_random_steps(80)
}
