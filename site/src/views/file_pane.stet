// The file as it was written, with each point's number and each defect's lines marked.
import ../choosing
import ../defects/selection { LineNote, annotate }
import ../inspection
import ./pin { Pin }

// A line has room for no more pins than this. The list of defects leads to the others.
const most_pins = 3

pub view FilePane() {
  var wants_only_marked = false

  live line_count = inspection.lines.size
  live notes = annotate(@line_count, inspection.mesh, inspection.findings)
  live marked = Set.of(inspection.lit.lines)
  live listed = if @wants_only_marked and @marked.size > 0 {
    inspection.lit.lines
  } else {
    List.filled_by(@line_count, index => index + 1)
  }

  <section
    class="file-pane family-{inspection.chosen_family?.name else "chosen"}"
    aria-label="The file"
  >
    <header>
      <h2>"The file"</h2>
      if @marked.size > 0 {
        <label>
          <input type="checkbox" checked={edit @wants_only_marked}/>
          "Only the {@marked.size.with_noun("marked line", "marked lines")}"
        </label>
      } else {
        <span class="muted">"Pick a line to find it in the drawing"</span>
      }
    </header>
    <ol id="lines">
      for line in @listed key line row_height 22 {
        <Line line={line} note={@notes[line - 1]} is_marked={@marked.has(line)}/>
      }
    </ol>
  </section>
}

view Line(line: Int, note: LineNote, is_marked: Bool) {
  text = inspection.lines[line - 1]

  <li class="line" class.marked={is_marked}>
    <span class="line-number">"{line}"</span>
    if note.subject is some(subject) {
      <button
        class="plain"
        aria-pressed={inspection.chosen == subject}
        on.click={choosing.choose(subject, :file)}
      >
        <code>{text}</code>
        if subject is :point(point) {
          <span class="point-number">"#{inspection.mesh.points[point].number}"</span>
        }
      </button>
    } else {
      <code class="muted">{text}</code>
    }
    <span class="pins">
      for index in note.defects[..min(note.defects.size, most_pins)] {
        <Pin index={index} origin={:file}/>
      }
    </span>
  </li>
}
