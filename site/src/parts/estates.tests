// Rows of buildings that are carved from rooms, named at random and damaged. The right answers come
// from counting rooms and faces.
import ../defects/report { Report }
import ../defects/rooms { Plan }
import ../reading/source { Source }
import ../rules/mesh { Mesh }
import ../testing/files { hall }
import ../testing/findings { parts_in }
import ../testing/meshes { at, flipped, moved, without }

pub table Name | heading: Str     | shown: Str {
  no_name      | "o"              | "Unnamed"
  hall         | "o Hall"         | "Hall"
  east         | "o East wing #1" | "East wing"
  west         | "o\tWest  wing " | "West  wing"
}

pub type Damage = missing(u8) | reversed(u8) | inside_out | unread_face

// Its faces from `split` onward come after all the other buildings' first faces.
pub data Building { plan: Plan, name: Name, damage: Damage?, split: u8, has_late_points: Bool }
pub type Estate = List<Building> where it.size <= 3

pub fn Building.mesh(self) -> Mesh {
  sound = @plan.made_sound().mesh()
  count = sound.faces.size
  match @damage {
    some(:missing(pick)) => without(sound, [Int(pick) % count])
    some(:reversed(pick)) => flipped(sound, [Int(pick) % count])
    some(:inside_out) => flipped(sound, List.filled_by(count, face => Size(face)))
    some(:unread_face) | none => sound
  }
}

// Points that come late are at the end of the file, under whichever name is last.
pub fn file_of_estate(estate: [Building]) -> Text {
  early = estate.count(building => not building.has_late_points)
  var first = "", second = "", late = ""
  for place, building in estate {
    mesh = moved(building.mesh(), spot => spot + at(30.0 * F64(place), 0, 0))
    rank = estate[..place].count(other => other.has_late_points == building.has_late_points)
    start = 1 + mesh.points.size * (rank + if building.has_late_points { early } else { 0 })
    points = mesh.points.map(it => "v {it.position.x} {it.position.y} {it.position.z}\n").join("")
    faces = mesh.faces.map(face => "f {face.corners.map(corner => "{start + corner}").join(" ")}\n")
    split = Int(building.split) % (faces.size + 1)
    first.add("{building.name.heading}\n")
    if building.has_late_points { late.add(points) } else { first.add(points) }
    first.add("g walls\n{faces[..split].join("")}")
    second.add("{building.name.heading}\n{faces[split..].join("")}")
    if building.damage is some(:unread_face) { second.add("f 1 2 x\n") }
  }

  first + second + late
}

test "each part holds what its rooms hold, unless one of its own buildings is damaged" (
  estate: Estate,
) {
  if estate.is_empty() { return }
  parts = parts_in(file_of_estate(estate))
  by_name = estate.group_by(building => building.name)
  expect parts.size == if by_name.size > 1 { by_name.size } else { 0 }
  for name, buildings in by_name {
    part = parts.first_where(part => part.name == name.shown) else {
      expect parts.is_empty()
      continue
    }

    expect part.faces.size == buildings.sum(building => building.mesh().faces.size)
    if buildings.any(building => building.damage is not none) {
      expect part.figure is :withheld(_)
    } else {
      rooms = buildings.sum(building => building.plan.made_sound().volume())
      expect part.figure is :given(volume, false) and (volume - rooms).abs() < 1.0e-5
    }
  }
}

test "naming parts changes none of the findings, joined or not" (estate: Estate) {
  if estate.is_empty() { return }
  named = file_of_estate(estate)
  nameless = named.lines().map(line => if line.starts_with("o") { "#" } else { line }).join("\n")
  findings = [named, nameless].map(text => {
    mesh = Source.read("test", text).mesh
    written = Report.as_written(mesh, 0.001)
    (Report.joined(mesh, 0.001, written), written)
  })

  expect findings[0] == findings[1]
}
