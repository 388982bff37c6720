// How to read the page, and what it doesn't check.
import widgets/dialog
import widgets/shortcuts
import ../commands
import ../wording/defect_words { Family }

table meaning(family: Family) -> Str {
  :gap    => "A real gap: a hole, a crack or a free edge"
  :seam   => "A seam, where faces meet but use duplicate points"
  :facing => "Faces that point the wrong way"
  :excess => "Too many faces at an edge or in one place, or parts that overlap"
  :unread => "A line of the file that couldn't be used"
  :note   => "What treating nearby points as one has done"
}

pub view Guide() {
  <dialog.Dialog class="guide" aria-label="Guide" on.close={commands.close_guide()}>
    <header>
      <h2>"How to read this page"</h2>
      <button on.click={commands.close_guide()}>"Close"</button>
    </header>
    <p>
      "A shell is a set of faces that are joined by their edges. It's closed only when every edge "
      "belongs to exactly two faces, and has a volume only if they also agree in direction."
    </p>
    <p>
      "Two open edges in one place are a seam, unless their faces lie one on the other there. So two "
      "floorless houses that stand wall to wall each have a hole."
    </p>
    <p>
      "Inside another shell, a closed shell whose faces disagree is a solid if more than half of its "
      "area points outward, and otherwise a hollow. The faces that go against that are the reversed ones."
    </p>
    <ul>
      for family in Family.all { <li class="family-{family.name}">{meaning(family)}</li> }
      <li class="back">"The back of a face, which should only be seen from indoors"</li>
    </ul>
    <p>
      <strong>"Faces cut through each other"</strong>
      " where a shell passes through itself, or a face's own edges cross. Its volume isn't to be "
      "trusted. "
      <strong>"Shells overlap"</strong>
      " where two share space and neither lies wholly inside the other. Each keeps its own volume. "
      "Either way there's no total. Only shells that have a volume are searched. "
      "In a large file, the search may be cut short once a shell is known to cut through itself, and "
      "the defect then says so."
    </p>
    <p>
      "Coordinates are read as meters. Touching is no defect, nor is reaching through by 2 mm or "
      "less. A face that's merely warped is none either, and is judged as it's drawn."
    </p>
    <p>
      "Drag or use the arrow keys to turn the drawing, hold Shift to slide it, and scroll or pinch to zoom."
    </p>
    <PartsGuide/>
    <MendGuide/>
    <shortcuts.Sheet commands={commands.all}/>
  </dialog.Dialog>
}

view PartsGuide() {
  <h3>"Parts"</h3>
  <p>
    "A part is the faces that follow an "
    <code>"o"</code>
    " line in an OBJ file, up to the next one. "
    "The same name again continues it, and " <code>"g"</code> " lines don't count. Faces with no "
    "name are “Unnamed”. If there are two or more parts, they're listed beside the shells."
  </p>
  <p>
    "A part's volume is that of its shells, less the hollows in them. It has none if it has a defect "
    "of its own or shares a shell with another part, and the list says why. Parts that share space "
    "keep their own volumes, but are marked, since adding those up would count some space twice."
  </p>
}

view MendGuide() {
  <h3>"Mend"</h3>
  <p>"It proposes a mended copy to check and save, by these steps. Other defects stay."</p>
  <ol>
    <li>
      "It removes the faces that you strike out, in the drawing or the file. You can put them back."
    </li>
    <li>"It joins nearby points, only if that switch is on."</li>
    <li>
      "It removes repeated faces, and both sides of a party wall, which have the same corners and "
      "face opposite ways. If all the repeats point the same way, the first stays."
    </li>
    <li>"It closes cracks, by adding the missing corners."</li>
    <li>
      "It fills each hole that's flat to within 2 mm, and says why it leaves any other. "
      "Courtyards stay open, so if one rim of a shell lies inside another, within 1 m of its plane, "
      "and they aren't one hole, it leaves both. A fill is a guess, so you can untick it. "
      "It goes in the part that has the last of the faces along its rim."
    </li>
    <li>
      "It turns reversed faces and inside-out shells, in shells that are now closed. "
      "It turns nothing in a shell that's folded flat on itself along an edge."
    </li>
  </ol>
  <ul>
    <li class="mark-new">"A face that's new in the copy"</li>
    <li class="mark-changed">"A face that Mend has changed"</li>
  </ul>
  <p>
    "In Mend, the drawing and the findings are the copy's, just as you'd get on opening it with "
    "joining off. No point is added, moved, removed or renumbered, and lines that needn't change "
    "are kept as they are. Your file is never altered, and Save report is always about it."
  </p>
}
