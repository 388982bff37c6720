// The verdict, and the lists that back it up.
import icons { Icon }
import widgets/tabs
import ../defects/report { Report }
import ../inspection
import ../opening
import ../proposing
import ../reading/source { Source }
import ../wording/defect_words { faces_text }
import ../wording/measures { volume_text }
import ../wording/verdict_words { explanation, footnote, headline }
import ./change_list { ChangeList }
import ./defect_list { DefectList }
import ./mend_bar { MendBar }
import ./nearby_points { NearbyPoints }
import ./part_table { PartTable }
import ./shell_table { ShellTable }

type Listing = changes | defects | shells | parts

pub view FindingsPane() {
  var listing = Listing.defects

  live change_count = proposing.mend?.changes.count(change => change.deed.mark() != :kept) else 0

  // If there's no copy, it has no defects or shells to list.
  live offered = Listing.all.filter(tab => match tab {
    :changes => proposing.is_on
    :defects | :shells => not proposing.is_on or proposing.mended is not none
    :parts => not inspection.parts.is_empty()
  })

  live selected = if @offered.has(@listing) { @listing } else { @offered[0] }

  task follow_mend {
    restart on proposing.is_on

    @listing = if proposing.is_on { :changes } else { :defects }
  }

  task follow_choice {
    restart on inspection.chosen

    if inspection.chosen is some(:defect(_)) { @listing = :defects }
  }

  <section
    class="findings"
    aria-label={if proposing.is_on { "Findings for the mended copy" } else { "Findings" }}
  >
    <VerdictCard/>
    <MendBar/>
    <NearbyPoints/>
    <div>
      <tabs.Tabs
        id="listing"
        aria-label="Lists"
        items={@offered}
        selected={@selected}
        on.select={@listing = value}
      >
        view label(tab) {
          match tab {
            :changes => "Changes ({@change_count.with_commas()})"
            :defects
              if proposing.is_on => "Defects left ({inspection.findings.defects.size.with_commas()})"
            :defects => "Defects ({inspection.findings.defects.size.with_commas()})"
            :shells => "Shells ({inspection.findings.model.shells.size.with_commas()})"
            :parts => "Parts ({inspection.parts.size.with_commas()})"
          }
        }
      </tabs.Tabs>
      <tabs.Panel id="listing" class="listing">
        match @selected {
          :changes => if proposing.mend is some(mend) { <ChangeList changes={mend.changes}/> }
          :defects => <DefectList/>
          :shells => <ShellTable/>
          :parts => <PartTable/>
        }
      </tabs.Panel>
    </div>
  </section>
}

view VerdictCard() {
  match proposing.mend?.proposal {
    none => <Verdict
      file={inspection.opened.value}
      badge={if opening.is_sample { "Sample" } else { none }}
      as_written={inspection.as_written}
    />
    some(:ready(mended)) => <Verdict
      file={mended.file.value}
      badge="The copy"
      as_written={mended.findings}
    />
    some(:no_face_left) => <NoCopy why="No face would be left, so the file couldn't be opened."/>
    some(
      :misread
    ) => <NoCopy why="A stray character in the source would make these changes read as something else."/>
  }
}

view NoCopy(why: Str) {
  <div class="verdict family-unread" role="status">
    <h2>"No copy"</h2>
    <p class="explanation">"{why} There's nothing to save."</p>
  </div>
}

view Verdict(file: Source, badge: Str?, as_written: Report) {
  findings = inspection.findings

  <div class="verdict {findings.verdict.name}" role="status">
    <p class="file">
      <strong>{file.name}</strong>
      <span>
        "{file.mesh.points.size.with_noun("point", "points")}, {faces_text(file.mesh.faces.size)}"
      </span>
      if badge is some(words) { <span class="badge">{words}</span> }
    </p>
    <h2>
      match findings.verdict {
        :watertight(_) => <Icon name={icons.circle_check}/>
        :flawed => <Icon name={icons.triangle_alert}/>
        :leaky => <Icon name={icons.droplet}/>
      }
      {headline(findings)}
    </h2>
    <p class="explanation">{explanation(findings)}</p>
    if findings.verdict is :watertight(volume) {
      <p class="volume">{volume_text(volume)}</p>
    }
    if footnote(findings, as_written) is some(words) { <p><strong>{words}</strong></p> }
  </div>
}
