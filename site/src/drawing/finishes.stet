// Chooses the color of each face and each hole. style.css has the same colors for defects.
import ../defects/defect { Defect }
import ../mending/change { Mark }
import ./painting { Finish, Veil, rgb }
import ./scene { Scene }
import ./veils { veil_across }

const inside = rgb(62, 80, 104)
const wall = Finish { front: rgb(246, 240, 228), back: inside }
const roof = Finish { front: rgb(176, 190, 204), back: inside }
const wrong_way = Finish { front: rgb(200, 140, 40), back: rgb(255, 190, 60), is_striped: true }
const surplus = Finish { front: rgb(205, 155, 255), back: rgb(205, 155, 255), is_striped: true }
const lit = Finish { front: rgb(120, 190, 255), back: rgb(70, 125, 190) }
const new_face = Finish { front: rgb(110, 224, 150), back: rgb(50, 130, 85) }
const changed_face = Finish { front: rgb(255, 156, 203), back: rgb(150, 80, 115) }
const hole_color = rgb(255, 98, 92)

pub fn choose_finishes(shown: Scene, defects: [Defect]) -> List<Finish> {
  var chosen = shown.panels.map(panel => if panel.normal.z > 0.1 { roof } else { wall })
  for found in defects {
    finish = match found.kind {
      :reversed(_) | :inside_out | :buried | :too_hollow => wrong_way
      :repeated | :flat | :crossing(_) | :overlap(_, _) => surplus
      else => continue
    }

    for face in found.faces { chosen[face] = finish }
  }

  chosen
}

// A face that Mend has touched keeps the stripes of any defect that it still has.
pub fn mark_mended(take finishes: List<Finish>, marks: [Mark]) -> List<Finish> {
  for face, mark in marks {
    if mark is :kept { continue }
    finish = if mark is :new { new_face } else { changed_face }
    finishes[face] = Finish { ..finish, is_striped: finishes[face].is_striped }
  }

  finishes
}

pub fn light_up(take finishes: List<Finish>, faces: [Size]) -> List<Finish> {
  for face in faces {
    if not finishes[face].is_striped { finishes[face] = lit }
  }

  finishes
}

pub fn hang_veils(shown: Scene, defects: [Defect]) -> List<Veil> {
  defects.filter_map(found => {
    :hole(hole) = found.kind else return none
    Veil { panel: veil_across(hole, shown), color: hole_color }
  })
}
