// What the page says about each thing that Mend does, or leaves undone.
import ../mending/change { Change, Obstacle }
import ./defect_words { faces_text }
import ./measures { area_text, length_text, runs_of }

pub fn change_title(change: Change) -> Text {
  faces = if change.faces.size == 1 { "Face" } else { faces_text(change.faces.size) }
  match change.deed {
    :struck => "Face struck out"
    :joined(_) => "Nearby points joined"
    :shrunk => "{faces} shrunk away"
    :repeat => "Repeat removed"
    :party_wall => "Party wall removed"
    :crack(_) => "Crack closed"
    :fill(area, _) => "Fill of {area_text(area)}"
    :unticked(area) => "Fill of {area_text(area)}"
    :left_open(_) => "Hole left open"
    :turned => "{faces} turned"
    :turned_shell => "Shell turned right side out"
    :spared | :folded => "Shell not turned"
  }
}

// The words that go under the title.
pub fn change_details(change: Change) -> Text {
  match change.deed {
    :struck | :shrunk | :repeat | :party_wall | :turned | :turned_shell =>
      source_lines(change.lines)
    :joined(count) =>
      "{count.with_noun("point", "points")} replaced, in {faces_text(change.faces.size)}"
    :crack(length) =>
      "{length_text(length)} long, with {change.points.size.with_noun("corner", "corners")} added"
    :fill(_, count) => "A guess, in {count.with_noun("new face", "new faces")}"
    :unticked(_) => "Unticked, so the hole stays open"
    :left_open(obstacle) => why_left(obstacle)
    :spared => "It faces inward, but may be a hollow. Mend the walls round it first."
    :folded => "It's folded flat on itself along an edge, so it may be two solids that were joined."
  }
}

fn source_lines(lines: [Int]) -> Text {
  if lines.size == 1 { return "The source's line {lines[0]}" }
  runs = runs_of(lines)
  if runs.size > 3 { return "{lines.size.with_commas()} of the source's lines" }
  "The source's lines {runs.map(run => run.label()).join(", ")}"
}

table why_left(obstacle: Obstacle) -> Str {
  :line_left_out => "A line is left out, and may be the missing face. Strike it out or correct it."
  :seam          => "Its rim is broken by a seam. Try treating nearby points as one."
  :crossing      => "Its rim crosses itself."
  :bend          => "Its rim is bent by more than 2 mm."
  :nested        => "One rim lies inside another, within 1 m of its plane, so it may be a courtyard."
}
