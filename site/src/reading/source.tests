import ../rules/mesh { Face }

const off_points = "0 0 0\n1 0 0\n0 1 0\n"

test "an OFF file is known by its first word, and numbers its points from 0" {
  mesh = Source.read("any.txt", "OFF\n# counts\n3 1 0\n{off_points}3 2 0 1 255 0 0").mesh
  expect mesh.points.map(point => (point.number, point.line)) == [(0, 4), (1, 5), (2, 6)]
  expect mesh.faces == [Face { corners: [2, 0, 1], line: 7 }]
}

test "an OFF file's bad faces are reported" {
  mesh = Source.read("a.off", "OFF 3 4 0\n{off_points}3 0 1 2\n4 0 1 2\n3 0 1 3\n3 0 1 x").mesh
  expect mesh.skipped.map(each => (each.line, each.reason))
    == [(6, :too_few_corners), (7, :no_such_point(3)), (8, :bad_corner("x"))]
}

test "an OFF file whose counts are wrong is refused" {
  counts = each("3 2 0", "2 1 0", "3", "-1 5 0", "9999999999999999999999 1 0")
  expect Source.read("a.off", "OFF\n{counts}\n{off_points}3 0 1 2") fails Refusal.wrong_counts
}

expect Source.read("a.off", "OFF") fails Refusal.wrong_counts
expect Source.read("a.txt", each("", "Dear Sir,", "<gml:Solid/>")) fails Refusal.not_a_mesh
expect Source.read("a.obj", "v 0 0 0") fails Refusal.no_faces(none)

expect Source.read("a.obj", "v 0 0 0\nf 1 2 3") fails Refusal.no_faces(some(Skipped {
  line: 2,
  reason: :no_such_point(2),
}))

// How programs print a number, or the lack of one. Windows rounds the last few like digits.
const numbers = ["7", "7.", "7.00", "0.7e1", "7.0E+000"]

const non_numbers = [
  "nan", "nan(ind)", "NaN", "inf", "Infinity", "****", "1.#INF", "1.#IND00", "1.#QNAN0",
  "1.#SNAN", "1.#INF00e+000", "1.#QO", "1.#J", "1.$",
]

test "a point is read just when its coordinates are numbers, whatever comment follows" {
  word = each(numbers[..] + non_numbers)
  (sign, axis) = (each("", "-"), each(0..3))
  var words: List<Text> = ["0", "0", "0"]
  words[axis] = "{sign}{word}"
  line = "{words.join(" ")}{each("", " # No. 1.#2", "\t#")}"
  text = each(
    "OFF 4 1 0\n{off_points}{line}\n3 0 1 2#roof",
    "o\nv 0 0 0\nv 1 0 0\nv 0 1 0\nv {line}\nf 1 2 3#roof",
  )

  mesh = Source.read("a", text).mesh
  if numbers.has(word) {
    place = mesh.points[3].position
    expect [place.x, place.y, place.z][axis] == if sign == "" { 7.0 } else { -7.0 }
    expect mesh.skipped.is_empty()
  } else {
    expect mesh.skipped == [Skipped { line: 5, reason: :bad_coordinates }]
  }
}

// What one point's line may have in place of its number and three coordinates.
type Oddity = another_number | no_fourth | color | word

test "a file is refused just when all its points, three or more, count up from 0 or 1" (
  places: List<(i8, i8, i8)>,
  odd: (u8, Oddity)?,
  is_off_file: Bool,
) {
  (first, decimals) = (each(-1..=2), each("", ".0"))
  var lines = List<Text>(), is_numbered = places.size >= 3 and first is 0 | 1
  for i, (x, y, z) in places { lines.push("{first + i}{decimals} {x} {y} {z}") }
  if odd is some((pick, oddity)) and not lines.is_empty() {
    i = Int(pick) % lines.size
    is_numbered = false
    lines[i] = match oddity {
      :another_number => "{first + i + 5} 1 2 3"
      :no_fourth => "{first + i} 1 2"
      :color => "{lines[i]} 0.5 0.5"
      :word => "{first + i} 1 2 roof"
    }
  }

  text = if is_off_file {
    "OFF {lines.size} 1 0\n{lines.join("\n")}\n3 0 1 2"
  } else {
    "{lines.map(line => "v {line}\nvn 0 0 1\n").join("")}f 1 2 3"
  }

  // With fewer than three points, there's no face.
  var is_read = true
  _ = Source.read("a", text) catch refusal {
    expect (refusal.name == "numbered_points") == is_numbered
    is_read = false
  }

  expect is_read == (places.size >= 3 and not is_numbered)
}
