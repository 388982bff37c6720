// The file as it was written, with each point's number and each defect's lines marked. In Mend it
// also shows what becomes of each line.
import icons { Icon }
import ../choosing
import ../defects/selection { LineNote, annotate }
import ../inspection
import ../listing { Version }
import ../proposing
import ./pin { Pin }

// A line has room for no more pins than this. The list of defects leads to the others.
const most_pins = 3

pub view FilePane() {
  var wants_only_marked = false

  live notes = annotate(inspection.drawn.lines.size, inspection.drawn.mesh, inspection.findings)
  live marked = Set.of(listing.marked)
  live listed = if @wants_only_marked and @marked.size > 0 {
    listing.marked
  } else {
    List.filled_by(listing.file.lines.size, index => index + 1)
  }

  <section
    class="file-pane family-{inspection.chosen_family?.name else "chosen"}"
    aria-label="The file"
  >
    <header>
      if proposing.mended is none {
        <h2>"The file"</h2>
      } else {
        <div class="segmented" role="group" aria-label="Which file is listed">
          for version in Version.all {
            <button
              class="small"
              aria-pressed={listing.version == version}
              on.click={listing.show(version)}
            >
              if version == :source { "Source" } else { "Copy" }
            </button>
          }
        </div>
      }
      if @marked.size > 0 {
        <label>
          <input type="checkbox" checked={edit @wants_only_marked}/>
          "Only the {@marked.size.with_noun("marked line", "marked lines")}"
        </label>
      } else {
        <span class="muted">"Pick a line to find it in the drawing"</span>
      }
    </header>
    <ol id="lines">
      for line in @listed key line row_height 22 {
        note = if listing.drawn_line(line) is some(drawn) { @notes[drawn - 1] } else { LineNote {} }
        <Line line={line} note={note} is_marked={@marked.has(line)}/>
      }
    </ol>
  </section>
}

view Line(line: Int, note: LineNote, is_marked: Bool) {
  text = listing.file.lines.get(line - 1) else return
  mark = listing.mark_of(line)

  <li class="line" class.marked={is_marked}>
    <span class="line-number">"{line}"</span>
    if note.subject is some(subject) {
      <button
        class="plain"
        aria-pressed={inspection.chosen == subject}
        on.click={choosing.choose(subject, :file)}
      >
        <code>{text}</code>
        if subject is :point(point) {
          <span class="point-number">"#{inspection.drawn.mesh.points[point].number}"</span>
        }
        if mark != :kept { <span class="tag mark-{mark.name}">{mark.name}</span> }
      </button>
    } else if mark == :removed {
      <del><code class="muted">{text}</code></del>
    } else {
      <code class="muted">{text}</code>
      if mark != :kept { <span class="tag mark-{mark.name}">{mark.name}</span> }
    }
    <span class="pins">
      for index in note.defects[..min(note.defects.size, most_pins)] {
        <Pin index={index} origin={:file}/>
      }
      if listing.source_line(line) is some(first) and proposing.strikable.has(first) {
        <Strike line={first}/>
      }
    </span>
  </li>
}

view Strike(line: Int) {
  is_struck = proposing.is_struck(line)
  label = "Strike out the source's line {line}"

  <button
    class="plain strike"
    aria-label={label}
    title={label}
    aria-pressed={is_struck}
    on.click={proposing.set_struck(line, not is_struck)}
  >
    <Icon name={if is_struck { icons.undo_2 } else { icons.strikethrough }}/>
  </button>
}
