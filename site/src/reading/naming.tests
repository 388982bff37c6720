import ../testing/files { source_of }
import ./source { Source }

// The index and the name of each face's part, where "f" stands for a face's line.
fn parts_of(lines: [[u8]]) -> List<(Size, Text)> {
  var bytes = concat(["v 0 0 0\nv 1 0 0\nv 0 1 0\n"])
  for line in lines {
    bytes.extend(concat([line, if line == "f".bytes { " 1 2 3\n" } else { "\n" }]))
  }

  opened = source_of(bytes)
  parts = opened.mesh.faces.map(face => opened.naming.part_at(face.line))
  parts.map(part => (part, copy opened.naming.names[part]))
}

fn name_under(heading: Str) -> Text { parts_of([heading, "f"])[0].1 }

test name_under {
  "o House"                           => "House"
  " \to \t East  wing\t # new"        => "East  wing"
  "o No.#2#old"                       => "No.#2"
  "o Küche"                           => "Küche"
  "o o"                               => "o"
  "o\\\n East \\ # why\n\\\n  wing  " => "East wing"
  "o"                                 => "Unnamed"
  "o  # no name"                      => "Unnamed"
  "g House"                           => "Unnamed"
  "# o House"                         => "Unnamed"
}

test "a part goes on past g lines, and again under just the same name" {
  expect parts_of(["o A b", "f", "g C", "f", "o a b", "f", "o A  b", "f", "o  A b # again", "f"])
    == [(1, "A b"), (1, "A b"), (2, "a b"), (3, "A  b"), (1, "A b")]
}

test "faces with no name are one part, wherever they are" {
  expect parts_of(["f", "o A", "f", "o", "f", "o Unnamed", "f"])
    == [(0, "Unnamed"), (1, "A"), (0, "Unnamed"), (0, "Unnamed")]
}

test "names in an older encoding are told apart, though they look alike" {
  (house, garden) = (concat(["o ", [0xc4, 0xee, 0xec]]), concat(["o ", [0xd1, 0xe0, 0xe4]]))
  shown = "\u{fffd}".repeat(3)
  expect parts_of([house, "f", garden, "f", house, "f"]) == [(1, shown), (2, shown), (1, shown)]
}

test "a name is read after a byte order mark, and before any ending" {
  ending = each("\n", "\r\n", "\r")
  text = ["\u{feff}o House", "v 0 0 0", "v 1 0 0", "v 0 1 0", "f 1 2 3"].join(ending)
  expect Source.read("test", text).naming.names == ["Unnamed", "House"]
}

expect Source.read("test", "OFF 3 2 0\n0 0 0\n1 0 0\n0 1 0\no A\n3 0 1 2").naming == Naming {}
