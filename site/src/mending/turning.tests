import ../testing/files { box_from, hall, hall_with }
import ../testing/findings { outcome }
import ../testing/meshes { at }
import ../testing/trials { trial }

test "a reversed face is turned once its shell is closed, and keeps its textures and comment" {
  east = "vt 0 0\nvt 1 0\nvt 1 1\nvt 0 1\nf 6/1 7/2 3/3 2/4 # east"
  mended = trial(hall_with([(11, east)]))
  expect mended.deeds == ["turned: 15"]
  expect mended.text == hall_with([(11, east.replace("6/1 7/2 3/3 2/4", "2/4 3/3 7/2 6/1"))])
}

test "nothing is turned in a shell that stays open" {
  expect not trial(hall_with([(10, ""), (11, "f 6 7 3 2"), (14, "")])).differs
}

test "a fill faces outward though all the faces round it were reversed, and isn't listed as turned" {
  walls: List<(Int, Str)> = [
    (10, "f 5 6 2 1"), (11, "f 6 7 3 2"), (12, "f 7 8 4 3"), (13, "f 8 5 1 4"),
  ]
  mended = trial(hall_with(walls + [(14, "")]))
  expect mended.deeds[1..] == ["turned: 10 11 12 13"] and mended.text == hall
}

test "a shell that's inside out is turned" {
  mended = trial(box_from(at(0, 0, 0), at(10, 8, 6), is_hollow: true, after: 0))
  expect mended.deeds == ["turned_shell: 9 10 11 12 13 14"]
  expect outcome(mended.text) == ["Watertight", "480 m³"]
}

fn cellar(after: Int = 8) -> Text {
  box_from(at(2, 2, 2), at(4, 4, 4), is_hollow: true, after: after)
}

test "a hollow stays a hollow, whether it's sound, has a reversed face or lacks one" {
  expect trial("{hall}\n{cellar()}").deeds.is_empty()
  damaged = cellar().replace("f 16 15 14 13", each("f 13 14 15 16", ""))
  expect damaged != cellar()
  expect outcome(trial("{hall}\n{damaged}").text) == ["Watertight", "472 m³"]
}

test "a hollow isn't turned because the walls round it have a large gap, or are there twice" {
  text = each(
    "{hall_with([(10, ""), (14, "")])}\n{cellar()}",
    "{hall}\n{box_from(at(0, 0, 0), at(10, 8, 6), after: 8)}\n{cellar(after: 16)}",
    "{hall}\n{box_from(at(1, 1, 1), at(9, 7, 5), after: 8)}\n{cellar(after: 16)}",
  )

  expect outcome(text).any(said => said.starts_with("Shell inside out"))
  expect trial(text).deeds.last()?.starts_with("spared") == true and not trial(text).differs
}

test "a shell that's inside out is turned if it stands beside open walls, or in a hollow" {
  beside = box_from(at(10, 0, 0), at(12, 2, 2), is_hollow: true, after: 8)
  expect trial("{hall_with([(10, ""), (14, "")])}\n{beside}").deeds[1].starts_with("turned_shell")
  island = box_from(at(2.5, 2.5, 2.5), at(3.5, 3.5, 3.5), is_hollow: true, after: 16)
  expect outcome(trial("{hall}\n{cellar()}\n{island}").text) == ["Watertight", "473 m³"]
}

expect not trial("{hall}\n{box_from(at(2, 2, 2), at(4, 4, 4), after: 8)}").differs
