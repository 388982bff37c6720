// Every defect, in the order of their numbers. The chosen one opens, to give advice and its lines.
import ../choosing
import ../defects/defect { Defect }
import ../inspection
import ../wording/defect_words { advice, family_of, figures, title }
import ../wording/measures { runs_of }

const most_runs = 12

pub view DefectList() {
  if inspection.findings.defects.is_empty() {
    <p class="empty">"No holes, seams, reversed faces or overused edges."</p>
  }

  <ol id="defects" class="defects">
    for index, found in inspection.findings.defects key index row_height 60 {
      <DefectRow index={index} found={found}/>
    }
  </ol>
}

view DefectRow(index: Size, found: Defect) {
  is_chosen = inspection.chosen == :defect(index)

  <li class="defect family-{family_of(found.kind).name}" class.chosen={is_chosen}>
    <button
      class="plain summary"
      aria-expanded={is_chosen}
      on.click={choosing.choose(:defect(index), :findings)}
    >
      <span class="pin">"{index + 1}"</span>
      <strong>{title(found)}</strong>
      <small>{figures(found, inspection.mesh)}</small>
    </button>
    if is_chosen {
      <div class="details">
        <p>{advice(found.kind)}</p>
        <LineLinks lines={inspection.lit.lines}/>
      </div>
    }
  </li>
}

pub view LineLinks(lines: [Int]) {
  runs = runs_of(lines)

  <p class="line-links">
    <span>
      if lines.size == 1 { "Line" } else { "Lines" }
    </span>
    for run in runs[..min(runs.size, most_runs)] {
      <button class="small" on.click={choosing.go_to_line(run.first)}>{run.label()}</button>
    }
    if runs.size > most_runs { <span>"and more, all marked in the file"</span> }
  </p>
}
