import ../rules/mesh { Face, Point, Position }
import ../testing/files { hall }
import ../testing/findings { outcome }
import ./statements { split_lines, split_statements }

const three_points = "v 0 0 0\nv 1 0 0\nv 0 1 0\n"

fn parse(text: Str) -> Mesh { read_obj(split_statements(split_lines(text))) }

fn skipped(text: Str) -> List<(Int, Reason)> {
  parse(text).skipped.map(each => (each.line, each.reason))
}

test "points and faces remember their lines" {
  mesh = parse("# A sail\n{three_points}\nv 1.5 -2e1 +3 0.5\ng main sail\nf 4 1 2")
  expect mesh.points[3]
    == Point { position: Position { x: 1.5, y: -20.0, z: 3.0 }, number: 4, line: 6 }
  expect mesh.faces == [Face { corners: [3, 0, 1], line: 8, label: "main sail" }]
  expect mesh.skipped.is_empty()
}

test "a corner may have a texture and a normal, count backward, or come before its point" {
  mesh = parse("f 1 2 4\n{three_points}vn 0 0 1\nf 1/9 2//1 3/4/1\nf -1 -2 -3\nv 0 0 1")
  expect mesh.faces.map(face => face.corners) == [[0, 1, 3], [0, 1, 2], [2, 1, 0]]
  expect mesh.skipped.is_empty()
}

test "a point that can't be read still uses up its number" {
  text = "v 1,5 0 0\n{three_points}f 2 3 4\nf 1 2 3"
  expect parse(text).faces == [Face { corners: [0, 1, 2], line: 5 }]
  expect skipped(text) == [(1, :bad_coordinates), (6, :skipped_point(1))]
}

expect skipped("v 1 2 {each("", "nan", "inf", "1e300", "x")}") == [(1, :bad_coordinates)]
expect skipped("{three_points}f 1 2 4") == [(4, :no_such_point(4))]
expect skipped("{three_points}f 0 1 2") == [(4, :no_such_point(0))]
expect skipped("{three_points}f 1 2 -4") == [(4, :no_such_point(-4))]
expect skipped("{three_points}f 1 2 three") == [(4, :bad_corner("three"))]
expect skipped("{three_points}f {each("", "1 2", "1 2 2", "1 2 1 2")}") == [(4, :too_few_corners)]
expect skipped("{three_points}F 1 2 3") == [(4, :unknown_statement)]

test "every point and face is either read or reported" (rows: List<(Bool, List<i8>)>) {
  lines = rows.map(((is_point, numbers)) => {
    "{if is_point { "v" } else { "f" }} {numbers.map(number => "{number}").join(" ")}"
  })

  mesh = parse(lines.join("\n"))
  used = mesh.points.map(point => point.line) + mesh.faces.map(face => face.line)
  reported = mesh.skipped.map(each => each.line)
  expect (used + reported).sorted() == List.filled_by(rows.size, index => index + 1)
}

test "a height that Windows wrote as not a number isn't read as 1 m" {
  expect skipped("v 2 3 1.#QNAN0") == [(1, :bad_coordinates)]
}

test "a level of detail or a texture map doesn't deny a total, but a curved surface does" {
  expect outcome("lod 2\nusemap off\n{hall}") == ["Watertight", "480 m³"]
  expect outcome("{hall}\nsurf 0 1 0 1 1 2 3 4") == ["Closed, but faulty", "Line left out: 15"]
}

// OBJ's other statements, by whether the page can do without them. A call brings in another file.
const harmless_words = "vt vn vp p l g s mg o bevel c_interp d_interp lod usemtl mtllib usemap "
  + "maplib shadow_obj trace_obj"

const other_words = "cstype deg bmat step curv curv2 surf parm trim hole scrv sp end con ctech "
  + "stech call csh bsp bzp cdc cdp res LOD lods"

test "a line is passed over just when it bounds nothing, wherever it stands" {
  word = each("{harmless_words} {other_words}".words().list())
  place = each(0, 4, 11, 14)
  var lines = hall.lines().map(line => Text(line))
  lines.insert(place, "{word}{each("", " off", " 1 2 3")}")
  expect outcome(lines.join("\n"))
    == if harmless_words.words().list().has(word) {
      ["Watertight", "480 m³"]
    } else {
      ["Closed, but faulty", "Line left out: {place + 1}"]
    }
}
