// What Mend does, step by step, and the holes that it leaves. The chosen one opens, to give its
// lines in the source.
import ../choosing
import ../inspection
import ../mending/change { Change }
import ../proposing
import ../wording/change_words { change_details, change_title }
import ./defect_list { LineLinks }

pub view ChangeList(changes: [Change]) {
  <p class="hint muted">
    "To remove a face, pick it in the drawing or the file, and strike it out."
  </p>
  if changes.is_empty() {
    <p class="empty">"None of Mend's steps finds anything to do."</p>
  }
  <ol id="changes" class="changes" tabindex="-1">
    for index, change in changes key index row_height 60 {
      <ChangeRow index={index} change={change}/>
    }
  </ol>
}

view ChangeRow(index: Size, change: Change) {
  is_chosen = inspection.chosen_change == index

  <li class="change mark-{change.deed.mark().name}" class.chosen={is_chosen}>
    <button
      class="plain summary"
      aria-expanded={is_chosen}
      on.click={choosing.choose_change(index)}
    >
      <strong>{change_title(change)}</strong>
      <small>{change_details(change)}</small>
    </button>
    if change.deed is :fill(_, _) | :unticked(_) {
      <label>
        <input
          type="checkbox"
          aria-label="{change_title(change)}, from line {change.lines[0]}"
          checked={change.deed is :fill(_, _)}
          on.change={proposing.set_ticked(change.points, checked)}
        />
        "Fill"
      </label>
    } else if change.deed is :struck {
      <button
        class="small"
        aria-label="Put back line {change.lines[0]}"
        on.click={proposing.set_struck(change.lines[0], false)}
      >
        "Put back"
      </button>
    }
    if is_chosen {
      <div class="details"><LineLinks lines={change.lines} version={:source}/></div>
    }
  </li>
}
