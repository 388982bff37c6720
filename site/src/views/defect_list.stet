// Every defect, in the order of their numbers.
import ../defects/defect { Defect }
import ../inspection
import ../wording/defect_words { family_of, figures, title }

pub view DefectList() {
  if inspection.findings.defects.is_empty() {
    <p class="empty">"No holes, seams, reversed faces or overused edges."</p>
  }

  <ol class="defects">
    for index, found in inspection.findings.defects key index row_height 60 {
      <DefectRow index={index} found={found}/>
    }
  </ol>
}

view DefectRow(index: Int, found: Defect) {
  <li class="defect family-{family_of(found.kind).name}">
    <div class="summary">
      <span class="pin">"{index + 1}"</span>
      <strong>{title(found)}</strong>
      <small>{figures(found, inspection.opened.mesh)}</small>
    </div>
  </li>
}
