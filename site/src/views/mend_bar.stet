// The ways into Mend and out of it, and the way to save its copy.
import icons { Icon }
import ../opening
import ../proposing

pub view MendBar() {
  <div class="mend-bar">
    // It's one button either way, so that it keeps the focus.
    <button on.click={proposing.toggle()}>
      if proposing.is_on {
        <Icon name={icons.arrow_left}/>"Leave Mend"
      } else {
        <Icon name={icons.wrench}/>"Mend"
      }
    </button>
    if proposing.mend is some(mend) {
      if mend.file_to_save() is not none {
        <button class="primary" on.click={proposing.save()}>
          <Icon name={icons.download}/>"Save the copy"
        </button>
      } else if not mend.differs {
        <p role="status">"Nothing would change, so there's nothing to save."</p>
      }
    } else {
      <p class="muted">"Proposes a mended copy to check and save."</p>
    }
  </div>
  if proposing.mended is some(mended) and opening.is_too_large(mended.file.bytes.size) {
    <p class="alert warning">
      "The copy is over {opening.most_megabytes} MB, so this page can't open it again."
    </p>
  }
}
