// The page's name, and the ways to open a building.
import browser
import icons { Icon }
import uploads
import widgets/menus
import ../commands
import ../inspection
import ../opening
import ../samples/samples { Sample }
import ../wording/written_report { write_report }

fn save_report() {
  reach = inspection.reaches[inspection.reach_step]
  text = write_report(
    inspection.opened.value,
    inspection.source_findings(),
    inspection.as_written,
    reach,
  )
  Files.download(File([text], "{inspection.opened.name}.report.txt"))
}

pub view TopBar() {
  <header class="top-bar">
    <h1><Icon name={icons.droplets}/>"Is This Building Watertight?"</h1>
    <p class="muted">"Drop an OBJ or OFF file anywhere. It stays on your device."</p>
    <div class="row">
      <button class="ghost" aria-label="Guide" on.click={commands.run(:guide)}>
        <Icon name={icons.book_open}/><span class="wide-only">"Guide"</span>
      </button>
      <button class="ghost" aria-label="Save report" on.click={save_report()}>
        <Icon name={icons.download}/><span class="wide-only">"Save report"</span>
      </button>
      <menus.Menu>
        view label() { "Samples" <Icon name={icons.chevron_down}/> }
        for sample in Sample.all {
          <menus.MenuItem on.click={opening.open_sample(sample)}>{sample.title}</menus.MenuItem>
        }
      </menus.Menu>
      <uploads.FileButton class="primary" multiple={false} on.files={opening.open_files(value)}>
        <Icon name={icons.folder_open}/>"Open a file"
      </uploads.FileButton>
    </div>
  </header>
  if opening.problem is some(problem) {
    <div class="problem family-gap">
      <p role="alert">"{problem} You're still looking at {inspection.opened.name}."</p>
      <button class="small" on.click={opening.dismiss_problem()}>"Dismiss"</button>
    </div>
  }
}
