// What the page says about each kind of defect.
import ../defects/defect { Defect, Kind }
import ../rules/geometry { is_flat }
import ../rules/mesh { Mesh, Reason }
import ../rules/model { polygon }
import ./measures { area_text, length_text }

// Kinds of one family share a color in the list, the drawing and the file.
pub type Family = gap | seam | facing | excess | unread | note

pub fn family_of(kind: Kind) -> Family {
  match kind {
    :hole(_) | :crack(_) | :flap(_) | :sheet(_) => :gap
    :seam(_, _, _) => :seam
    :reversed(_) | :inside_out | :buried | :too_hollow | :one_sided => :facing
    :flat | :repeated | :crowded_edge | :doubled_edge | :crossing(_) | :overlap(_, _) => :excess
    :skipped(_) => :unread
    :joined_seam(_, _) | :vanished => :note
  }
}

pub fn title(found: Defect) -> Text {
  count = found.faces.size
  match found.kind {
    :skipped(_) => "Line left out"
    :hole(_) => "Hole"
    :crack(_) => "Crack"
    :flap(_) => "Free edge"
    :sheet(_) => "Loose sheet"
    :seam(_, _, _) => "Seam of duplicate points"
    :reversed(_) => if count == 1 {
      "Reversed face"
    } else {
      "{count.with_commas()} reversed faces"
    }
    :inside_out => "Shell inside out"
    :buried => "Solid inside another"
    :crossing(_) => "Faces cut through each other"
    :overlap(_, _) => "Shells overlap"
    :too_hollow => "More hollow than solid"
    :one_sided => "One-sided surface"
    :flat => "Shell with no thickness"
    :repeated => "Repeated face"
    :crowded_edge => "Edge shared by {count} faces"
    :doubled_edge => "Edge used twice by one face"
    :joined_seam(_, _) => "Seam treated as joined"
    :vanished => "{faces_text(count)} too small to keep"
  }
}

// The figures that go under the title.
pub fn figures(found: Defect, mesh: Mesh) -> Text {
  edges = found.sides.size.with_noun("edge", "edges")
  match found.kind {
    :skipped(skipped) => "Line {skipped.line} {reason_text(skipped.reason)}"
    :hole(hole) => {
      // The area of a bent rim is that of its outline from one side, and it takes more to fill it.
      bound = if is_flat(polygon(mesh, hole.outer_rim()), hole.length / 1000.0) {
        ""
      } else {
        "At least "
      }

      "{bound}{area_text(hole.area)} open, with a rim of {edges} and {length_text(hole.length)}"
    }
    :crack(length) => "{length_text(length / 2.0)} long, between {edges}"
    :flap(length) => "{length_text(length)} along {edges}"
    :seam(length, width, duplicates) => {
      apart = if width == 0.0 { "in the same place" } else { "up to {length_text(width)} off" }
      "{seam_text(length, duplicates)} {apart}"
    }
    :joined_seam(length, duplicates) => seam_text(length, duplicates)
    :sheet(area) | :reversed(area) => area_text(area)
    :crowded_edge | :doubled_edge =>
      "Between points {found.points.map(point => "{mesh.points[point].number}").join(" and ")}"
    :crossing(shell) => "Shell {shell + 1}, at {faces_found(found)}"
    :overlap(shell, other) => "Shells {shell + 1} and {other + 1}, at {faces_found(found)}"
    :repeated => "Given {found.faces.size} times"
    :inside_out | :buried | :too_hollow | :one_sided | :flat | :vanished =>
      faces_text(found.faces.size)
  }
}

pub fn faces_text(count: Int) -> Text { count.with_noun("face", "faces") }

fn faces_found(found: Defect) -> Text {
  faces = faces_text(found.faces.size)
  if found.is_cut_short {
    "{faces}. The search was cut short, so some faces or overlaps may be missing"
  } else {
    faces
  }
}

fn seam_text(length: F64, duplicates: Int) -> Text {
  "{length_text(length)} long, with {duplicates.with_noun("extra point", "extra points")}"
}

// It follows the words "Line 12".
pub fn reason_text(reason: Reason) -> Text {
  match reason {
    :bad_coordinates => "doesn't have three usable coordinates"
    :bad_corner(word) => "has “{word.first_bytes(20)}” for a point's number"
    :no_such_point(number) => "names point {number}, which isn't in the file"
    :skipped_point(number) => "names point {number}, which couldn't be read"
    :too_few_corners => "has too few different points for its face"
    :unknown_statement => "is neither a point nor a face"
  }
}

// What it means, and what to do about it.
pub fn advice(kind: Kind) -> Text {
  match kind {
    :skipped(_) => "Everything else was worked out without this line. Mend it first, "
      + "since other defects may follow from it."
    :hole(_) => "This is a real gap: each edge of the rim has one face, and no other face "
      + "goes on from it. A face is missing, or is further off than the distance for nearby points."
    :crack(_) =>
      "These faces touch, but one side has a corner that the other lacks (a T-junction). "
        + "Add that corner to the face with the longer edge. Joining points would only move it."
    :flap(_) => "These open edges don't make a whole rim. Either a face sticks out here, or one "
      + "is missing. If they end at an overused edge or a seam, mend that first to see which."
    :sheet(_) => "This flat piece shares no edge with the rest. Join it on, or remove it."
    :seam(_, _, _) => "Nothing is missing here. The faces meet, but each side has its own numbers "
      + "for the same corners, so they share no edge."
    :reversed(_) => "The corners run the opposite way to those of the faces around. "
      + "List them in reverse order. Until the shell is closed, which side is wrong is a best guess."
    :inside_out => "The faces agree, but they all point inward, so many programs give a negative "
      + "volume. List the corners of each in reverse order."
    :buried => "This shell's space would be counted twice. Remove it, or reverse its faces "
      + "if it's meant as a hollow."
    :crossing(_) => "The shell passes through itself here, so its volume can't be trusted. "
      + "Look for a point that's out of place, or a face whose corners are out of order."
    :overlap(_, _) => "These faces reach into the other shell, so the space that the two share "
      + "would be counted twice. Trim one back until they only touch, or join them into one."
    :too_hollow => "Taking off the hollows would leave no volume, so they must reach a little "
      + "way into each other or through the walls. Make them smaller, or move them inside."
    :one_sided => "The surface has a twist, like a Möbius strip, so no turning of faces can make "
      + "them all agree. Look for a face whose corners are out of order."
    :flat => "Its faces lie back to back, so it's closed but holds nothing."
    :repeated => "These faces have the same corners. Keep one, or none if it's an inner wall."
    :crowded_edge => "An edge of a solid has exactly two faces. Look for an inner wall, a canopy, "
      + "a repeated face, or two parts that touch along this edge."
    :doubled_edge => "One face runs out along this edge and back, often to reach a window or "
      + "a courtyard. Split it into faces that each use an edge once."
    :joined_seam(_, _) =>
      "It's closed only for this check. The file still has the duplicate points."
    :vanished => "With nearby points treated as one, fewer than three corners are left. "
      + "If these are real details, choose a shorter distance."
  }
}
