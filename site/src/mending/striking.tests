import ../testing/files { hall }
import ../testing/findings { outcome }
import ../testing/trials { mend_of, trial }

test "a canopy that's struck out goes, and its points stay" {
  points = "v 0 -2 6\nv 10 -2 6\n"
  mended = trial("{hall}\n{points}f 5 9 \\\n10 6\n# end", struck: [17])
  expect mended.deeds == ["struck: 17 18"] and mended.text == "{hall}\n{points}# end"
  expect outcome(mended.text) == ["Watertight", "480 m³"]
}

test "a face line that can't be read can be struck out, but no other line can" {
  mended =
    trial("{hall}\nf 1 2 x\nv 1 2\ncurv 0 1\nf 1 2 9\nf 1 2", struck: [1, 15, 16, 17, 18, 19])
  expect mended.deeds == ["struck: 15", "struck: 18", "struck: 19"]
  expect mended.text == "{hall}\nv 1 2\ncurv 0 1\n"
}

expect not trial(hall).differs
expect mend_of(hall, struck: [9, 10, 11, 12, 13, 14]).proposal is :no_face_left

test "there's no copy if removing a line would turn the next into a point" {
  expect mend_of("f 1 2 x\n\u{feff}v 5 5 5\n{hall}", struck: [1]).proposal is :misread
}
