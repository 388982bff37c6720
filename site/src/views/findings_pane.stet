// The verdict, and the lists that back it up.
import icons { Icon }
import widgets/tabs
import ../inspection
import ../opening
import ../wording/defect_words { faces_text }
import ../wording/measures { volume_text }
import ../wording/verdict_words { explanation, footnote, headline }
import ./defect_list { DefectList }
import ./nearby_points { NearbyPoints }
import ./shell_table { ShellTable }

type Listing = defects | shells

pub view FindingsPane() {
  var listing = Listing.defects

  task follow_choice {
    restart on inspection.chosen

    if inspection.chosen is some(:defect(_)) { @listing = :defects }
  }

  <section class="findings" aria-label="Findings">
    <VerdictCard/>
    <NearbyPoints/>
    <div>
      <tabs.Tabs
        id="listing"
        aria-label="Lists"
        items={Listing.all}
        selected={@listing}
        on.select={@listing = value}
      >
        view label(tab) {
          match tab {
            :defects => "Defects ({inspection.findings.defects.size.with_commas()})"
            :shells => "Shells ({inspection.findings.model.shells.size.with_commas()})"
          }
        }
      </tabs.Tabs>
      <tabs.Panel id="listing" class="listing">
        match @listing {
          :defects => <DefectList/>
          :shells => <ShellTable/>
        }
      </tabs.Panel>
    </div>
  </section>
}

view VerdictCard() {
  (opened, findings) = (inspection.opened, inspection.findings)

  <div class="verdict {findings.verdict.name}" role="status">
    <p class="file">
      <strong>{opened.name}</strong>
      <span>
        "{opened.mesh.points.size.with_noun("point", "points")}, {faces_text(opened.mesh.faces.size)}"
      </span>
      if opening.is_sample { <span class="badge">"Sample"</span> }
    </p>
    <h2>
      match findings.verdict {
        :watertight(_) => <Icon name={icons.circle_check}/>
        :flawed => <Icon name={icons.triangle_alert}/>
        :leaky => <Icon name={icons.droplet}/>
      }
      {headline(findings)}
    </h2>
    <p class="explanation">{explanation(findings)}</p>
    if findings.verdict is :watertight(volume) {
      <p class="volume">{volume_text(volume)}</p>
    }
    if footnote(findings, inspection.as_written) is some(words) { <p><strong>{words}</strong></p> }
  </div>
}
