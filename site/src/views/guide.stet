// How to read the page, and what it doesn't check.
import widgets/dialog
import widgets/shortcuts
import ../commands
import ../wording/defect_words { Family }

table meaning(family: Family) -> Str {
  :gap    => "A real gap: a hole, a crack or a free edge"
  :seam   => "A seam, where faces meet but use duplicate points"
  :facing => "Faces that point the wrong way"
  :excess => "Too many faces at an edge or in one place, or parts that overlap"
  :unread => "A line of the file that couldn't be used"
  :note   => "What treating nearby points as one has done"
}

pub view Guide() {
  <dialog.Dialog class="guide" aria-label="Guide" on.close={commands.close_guide()}>
    <header>
      <h2>"How to read this page"</h2>
      <button on.click={commands.close_guide()}>"Close"</button>
    </header>
    <p>
      "A shell is a set of faces that are joined by their edges. It's closed only when every edge "
      "belongs to exactly two faces, and has a volume only if they also agree in direction."
    </p>
    <ul>
      for family in Family.all { <li class="family-{family.name}">{meaning(family)}</li> }
      <li class="back">"The back of a face, which should only be seen from indoors"</li>
    </ul>
    <p>
      <strong>"Faces cut through each other"</strong>
      " where a shell passes through itself, or a face's own edges cross. Its volume isn't to be "
      "trusted. "
      <strong>"Shells overlap"</strong>
      " where two share space and neither lies wholly inside the other. Each keeps its own volume. "
      "Either way there's no total. Only shells that have a volume are searched."
    </p>
    <p>
      "Coordinates are read as meters. Touching is no defect, nor is reaching through by 2 mm or "
      "less. A face that's merely warped is none either, and is judged as it's drawn."
    </p>
    <p>
      "Drag or use the arrow keys to turn the drawing, hold Shift to slide it, and scroll or pinch to zoom."
    </p>
    <shortcuts.Sheet commands={commands.all}/>
  </dialog.Dialog>
}
