// Every defect, in the order of their numbers. The chosen one opens, to give advice and its lines.
import ../choosing
import ../defects/defect { Defect }
import ../inspection
import ../listing { Version }
import ../proposing
import ../wording/defect_words { advice, family_of, figures, title }
import ../wording/measures { runs_of }

const most_runs = 12

pub view DefectList() {
  if inspection.findings.defects.is_empty() {
    <p class="empty">"No holes, seams, reversed faces or overused edges."</p>
  }

  <ol id="defects" class="defects">
    for index, found in inspection.findings.defects key index row_height 60 {
      <DefectRow index={index} found={found}/>
    }
  </ol>
}

view DefectRow(index: Size, found: Defect) {
  is_chosen = inspection.chosen == :defect(index)

  <li class="defect family-{family_of(found.kind).name}" class.chosen={is_chosen}>
    <button
      class="plain summary"
      aria-expanded={is_chosen}
      on.click={choosing.choose(:defect(index), :findings)}
    >
      <span class="pin">"{index + 1}"</span>
      <strong>{title(found)}</strong>
      <small>{figures(found, inspection.drawn.mesh)}</small>
    </button>
    if is_chosen {
      <div class="details">
        <p>{advice(found.kind)}</p>
        <LineLinks
          lines={inspection.lit.lines}
          version={if proposing.is_on { :mended } else { :source }}
        />
      </div>
    }
  </li>
}

pub view LineLinks(lines: [Int], version: Version) {
  runs = runs_of(lines)

  <p class="line-links">
    <span>
      if not proposing.is_on {
        "Line"
      } else if version == :source {
        "The source's line"
      } else {
        "The copy's line"
      }
      if lines.size != 1 { "s" }
    </span>
    for run in runs[..min(runs.size, most_runs)] {
      <button class="small" on.click={choosing.go_to_line(run.first, version)}>
        {run.label()}
      </button>
    }
    if runs.size > most_runs { <span>"and more, all marked in the file"</span> }
  </p>
}
