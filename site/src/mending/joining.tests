import ../testing/files { hall, hall_with }
import ../testing/findings { outcome }
import ../testing/trials { trial }

const loose_roof = "v 0 0 6.0005\nv 10 0 6\nv 10 8 6\nv 0 8 6\nf 9/1 10/2 11/3 12/4 # roof"

test "faces name the stand-ins only if joining is on, and every point stays" {
  text = hall_with([(14, loose_roof)])
  expect not trial(text).differs
  mended = trial(text, is_joining: true)
  expect mended.deeds == ["joined: 5 6 7 8 14 15 16 17 18"]
  expect mended.text == text.replace("9/1 10/2 11/3 12/4", "5/1 6/2 7/3 8/4")
  expect outcome(mended.text) == ["Watertight", "480 m³"]
}

test "a face that shrinks away goes" {
  mended = trial("{hall}\nv 0 0 6.0004\nf 5 9 7\n", is_joining: true)
  expect mended.deeds == ["shrunk: 16"] and mended.text == "{hall}\nv 0 0 6.0004\n"
}

test "a point that only a struck face used stands in for no other" {
  // The first point is within 1 mm of the second, but not of the third.
  text =
    "v 0 0 -0.0008\nv 0 0 0\nv 0 0 0.0008\nv 1 0 0\nv 0 1 0\nv 0 -1 0\nf 1 5 6\nf 2 4 5\nf 3 6 4"
  expect trial(text, struck: [7], is_joining: true).text.ends_with("\nv 0 -1 0\nf 2 4 5\nf 2 6 4")
}
