// Houses that have walls in the same place, and lack the same faces.
import ../testing/files { box_from, file_of, hall, hall_with, without_floor }
import ../testing/findings { described, outcome }
import ../testing/meshes { at, block, detached, flipped }
import ../testing/trials { trial }

const open_floor = "Hole: 80 m² open, with a rim of 4 edges and 36 m"

test "two terraced houses with no floors each have a hole, which is filled" {
  text = "{without_floor(hall)}\n{without_floor(box_from(at(10, 0, 0), at(20, 8, 6), after: 8))}"
  expect described(text) == [open_floor, open_floor]
  expect outcome(trial(text).text) == ["Watertight", "960 m³"]
}

fn house_and_lower_copy() -> Text {
  "{without_floor(hall)}\n{without_floor(box_from(at(0, 0, 0), at(10, 8, 5), after: 8))}"
}

test "a floorless house and a lower copy each have a hole, and are no total once those are filled" {
  expect described(house_and_lower_copy()) == [open_floor, open_floor]
  expect described(trial(house_and_lower_copy()).text)
    == ["Solid inside another: 6 faces", "Repeated face: Given 2 times"]
}

test "joining folds them into one shell, and none of its faces is turned" {
  mended = trial(house_and_lower_copy(), is_joining: true)
  expect mended.deeds[1..] == ["folded: 9 10 11 12 13 22 23 24 25 26"]
  expect outcome(mended.text) == ["Closed, but faulty", "5 reversed faces: 22 23 24 25 26"]
}

test "a roofless house that's written from both sides has two holes" {
  back = box_from(at(0, 0, 0), at(10, 8, 6), is_hollow: true, after: 8).lines()[..13].join("\n")
  expect described("{hall_with([(14, "")])}\n{back}") == [open_floor, open_floor]
}

test "a box of loose faces, with one wall reversed, still has one seam and no hole" {
  text = file_of(
    flipped(detached(block([(0, 0), (10, 0), (10, 8), (0, 8)], 6), [0, 1, 2, 3, 4, 5]), [3])
  )
  expect described(text) is [found] and found.starts_with("Seam")
  expect outcome(trial(text, is_joining: true).text) == ["Watertight", "480 m³"]
}
