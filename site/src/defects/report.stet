// All that the page says about one mesh.
import ../rules/mesh { Mesh }
import ../rules/model { Model, Shell }
import ../rules/sides { face_count, is_agreed, sides_of }
import ../rules/twins { are_fair, find_stand_ins }
import ./arrangement { Arrangement }
import ./cuts { find_crossing_shells }
import ./defect { Defect }
import ./excess { find_overused_edges, find_repeated_faces }
import ./facing { find_facing_defects }
import ./openings { Openings }
import ./overlaps { find_overlapping_shells }
import ./purposes { Purpose, Standing, find_purposes, find_standings }

// A `flawed` mesh is closed, but has some other defect.
pub type Verdict = watertight(volume: F64) | flawed | leaky

// `joined_count` is how many points were treated as another. `standings` are the shells'.
pub type Report {
  pub readonly model: Model,
  pub readonly standings: List<Standing>,
  pub readonly defects: List<Defect>,
  pub readonly verdict: Verdict,
  pub readonly joined_count: Int,
}
  claim is_earned(@verdict, @model)
  // Nobody is told that a building holds nothing, or less.
  claim if @verdict is :watertight(total) { total > 0.0 }
  claim follows_from(@verdict, @model.shells, @defects)

// This says when each verdict is given. So the page never calls a building watertight above a list
// of its faults, and never withholds that without a reason.
spec fn follows_from(verdict: Verdict, shells: [Shell], defects: [Defect]) -> Bool {
  is_closed = not shells.is_empty() and every shell in shells { shell.is_closed }
  is_sound = are_only_notes(defects) and every shell in shells { shell.volume is not none }
  match verdict {
    :watertight(total) => is_closed and is_sound and identical(some(total), total_of(shells))
    :flawed => is_closed and not is_sound
    :leaky => not is_closed
  }
}

// The kinds are named here, and not taken from Kind.is_note, so that a slip there is caught.
spec fn are_only_notes(defects: [Defect]) -> Bool {
  every found in defects { found.kind is :joined_seam(_, _) | :vanished }
}

// Each shell's volume, added once, in order. There's no total if a shell has no volume.
spec fn total_of(shells: [Shell]) -> F64? {
  claim (result is none) == any shell in shells { shell.volume is none }

  last = shells.last() else return 0.0
  (try total_of(shells[..shells.size - 1])) + (try last.volume)
}

// Unless the verdict is that it leaks, there's no edge anywhere in the mesh that lets water in.
spec fn is_earned(verdict: Verdict, judged: Model) -> Bool {
  faces = judged.surface.faces
  verdict is :leaky or every outline in faces {
    every side in outline {
      face_count(faces, side.edge()) == 2 and (verdict is :flawed or is_agreed(faces, side))
    }
  }
}

// `reach` is how near two points have to be to count as duplicates. Here it only tells seams from
// gaps.
pub fn Report.as_written(mesh: Mesh, reach: F64) -> Report {
  claim result.joined_count == 0 and result.model.surface.faces.size == mesh.faces.size
  claim every i, face in mesh.faces { result.model.surface.faces[i] == sides_of(i, face.corners) }
  claim if result.verdict is :watertight(_) { mesh.skipped.is_empty() }

  written = Model.as_written(mesh)
  arrangement = Arrangement(mesh, written.surface)
  purposes = find_purposes(arrangement)
  defects = find_defects(mesh, written, arrangement, purposes, find_stand_ins(mesh, reach))
  standings = find_standings(arrangement, purposes, written)
  Report { verdict: judge(written, defects), model: written, standings, defects, joined_count: 0 }
}

// The seams are still in the file, so they stay in the list as notes.
pub fn Report.joined(mesh: Mesh, reach: F64, written: Report) -> Report {
  // "Watertight once joined" is about the file's own faces, with no corner moved beyond `reach`.
  spec chosen = find_stand_ins(mesh, reach)
  claim are_fair(mesh, reach, chosen) and result.model.is_joined_from(mesh, chosen)
  claim result.joined_count == range_list(0, chosen.size).count(point => chosen[point] != point)
  claim if result.verdict is :watertight(_) { mesh.skipped.is_empty() }

  stand_ins = find_stand_ins(mesh, reach)
  joined = Model.joined(mesh, stand_ins)
  arrangement = Arrangement(mesh, joined.surface)
  purposes = find_purposes(arrangement)
  var defects = find_defects(mesh, joined, arrangement, purposes, stand_ins)
  for found in written.defects {
    if found.kind is :seam(length, _, duplicates) {
      defects.push(Defect { ..found, kind: :joined_seam(length, duplicates) })
    }
  }

  vanished = joined.surface.face_indexes().filter(face => joined.surface.faces[face].is_empty())
  if not vanished.is_empty() { defects.push(Defect { kind: :vanished, faces: vanished }) }
  var joined_count = 0
  for point, stand_in in stand_ins {
    if stand_in != point { joined_count += 1 }
  }

  standings = find_standings(arrangement, purposes, joined)
  Report { verdict: judge(joined, defects), model: joined, standings, defects, joined_count }
}

// Such a shell keeps its volume, but that isn't to be trusted.
pub fn Report.crossed_shells(self) -> Set<Size> {
  Set.of(@defects.filter_map(found => if found.kind is :crossing(shell) { shell } else { none }))
}

fn find_defects(
  mesh: Mesh,
  judged: Model,
  arrangement: Arrangement,
  purposes: [Purpose],
  stand_ins: [Size],
) -> List<Defect> {
  claim every i, line in mesh.skipped { i < result.size and result[i].kind == :skipped(line) }
  claim if are_only_notes(result) and total_of(judged.shells) is some(total) {
    judged.shells.is_empty() or total > 0.0
  }

  openings = Openings(mesh, judged.surface, stand_ins)
  var defects = mesh.skipped.map(skipped => Defect { kind: :skipped(skipped) })
    + openings.real_gaps()
    + openings.seams()
    + find_facing_defects(mesh, judged.surface, arrangement, purposes)
    + find_repeated_faces(mesh, judged.surface)
    + find_overused_edges(judged.surface)
    + find_crossing_shells(mesh, judged, arrangement.nesting)
    + find_overlapping_shells(judged, arrangement)

  // Until the other defects are mended, a shell that faces inward may not be a hollow.
  if defects.all(found => found.kind.is_note()) and find_too_hollow(judged.shells) is some(found) {
    defects.push(found)
  }

  defects
}

// A hollow that reaches through its walls by too little to overlap them can still outweigh them.
fn find_too_hollow(shells: [Shell]) -> Defect? {
  total = try total_volume(shells)
  if shells.is_empty() or total > 0.0 { return none }
  hollows = shells.filter(shell => shell.volume is some(volume) and volume < 0.0)
  Defect { kind: :too_hollow, faces: hollows.flat_map(shell => shell.faces).sorted() }
}

fn judge(judged: Model, defects: [Defect]) -> Verdict {
  claim is_earned(result, judged)
  claim follows_from(result, judged.shells, defects)

  shells = judged.shells
  if shells.is_empty() or shells.any(shell => not shell.is_closed) { return :leaky }
  total = total_volume(shells) else return :flawed
  if defects.any(found => not found.kind.is_note()) { return :flawed }

  // With no defects, a shell whose volume is negative is a hollow in another.
  :watertight(total)
}

fn total_volume(shells: [Shell]) -> F64? {
  claim identical(result, total_of(shells))

  var total = 0.0
  for shell in shells { total += try shell.volume }
  total
}
