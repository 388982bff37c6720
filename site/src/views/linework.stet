// The lines of the drawing. A defect's edges show through the building, dashed.
import ../drawing/ground { grid_lines }
import ../drawing/scene { Segment }
import ../drawing/strokes { Strokes, stroke }
import ../inspection
import ../viewpoint
import ../wording/defect_words { Family, family_of }

// More lines than this can't be drawn in one frame, so they wait until the building is still.
const most_moving_lines = 5000

pub view Linework() {
  live grid = grid_lines(viewpoint.shown)
  live lit = inspection.lit.sides.map(side => viewpoint.shown.segment(side))

  <svg class="linework">
    <Edges class="ground" segments={@grid} with_hidden={false}/>
    <Edges
      class="plain-edges"
      segments={viewpoint.shown.edges}
      with_hidden={viewpoint.sees_through}
    />
    <Edges
      class="lit-edges"
      class.halo={not inspection.lit.points.is_empty() and inspection.lit.faces.size != 1}
      segments={@lit}
    />
    for family in Family.all { <FaultyEdges family={family}/> }
  </svg>
}

view FaultyEdges(family: Family) {
  live segments = inspection.findings.defects
    .filter(found => family_of(found.kind) == family)
    .flat_map(found => found.sides.map(side => viewpoint.shown.segment(side)))

  <Edges class="faulty-edges family-{family.name}" segments={@segments}/>
}

view Edges(segments: [Segment], with_hidden: Bool = true, ...g) {
  live drawn = if segments.size > most_moving_lines and viewpoint.is_moving {
    Strokes {}
  } else {
    stroke(segments, viewpoint.lens, viewpoint.front, with_hidden: with_hidden)
  }

  <g ...>
    <path class="behind" d={@drawn.hidden}/>
    <path class="in-front" d={@drawn.visible}/>
  </g>
}
