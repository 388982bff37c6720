// The verdict, and the lists that back it up.
import icons { Icon }
import ../inspection
import ../opening
import ../wording/defect_words { faces_text }
import ../wording/measures { volume_text }
import ../wording/verdict_words { explanation, footnote, headline }
import ./defect_list { DefectList }
import ./nearby_points { NearbyPoints }

pub view FindingsPane() {
  <section class="findings" aria-label="Findings">
    <VerdictCard/>
    <NearbyPoints/>
    <DefectList/>
  </section>
}

view VerdictCard() {
  (opened, findings) = (inspection.opened, inspection.findings)

  <div class="verdict {findings.verdict.name}" role="status">
    <p class="file">
      <strong>{opened.name}</strong>
      <span>
        "{opened.mesh.points.size.with_noun("point", "points")}, {faces_text(opened.mesh.faces.size)}"
      </span>
      if opening.is_sample { <span class="badge">"Sample"</span> }
    </p>
    <h2>
      match findings.verdict {
        :watertight(_) => <Icon name={icons.circle_check}/>
        :flawed => <Icon name={icons.triangle_alert}/>
        :leaky => <Icon name={icons.droplet}/>
      }
      {headline(findings)}
    </h2>
    <p class="explanation">{explanation(findings)}</p>
    if findings.verdict is :watertight(volume) {
      <p class="volume">{volume_text(volume)}</p>
      if findings.model.shells.size > 1 {
        <small>
          "The sum of its shells, less any hollows. Where shells cut into each other, that space counts twice."
        </small>
      }
    }
    if footnote(findings, inspection.as_written) is some(words) { <p><strong>{words}</strong></p> }
  </div>
}
