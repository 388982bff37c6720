// The controls that lie over the drawing. None of them changes a finding.
import icons { Icon }
import extra/zoomable/buttons
import ../drawing/camera { most_zoom }
import ../inspection
import ../proposing
import ../viewpoint

pub view ViewTools() {
  <div class="tools dark">
    if inspection.findings.model.shells.size > 1 {
      <label>
        "Take apart"
        <input
          type="range"
          min="0"
          max="100"
          value={viewpoint.spread_percent}
          on.input={viewpoint.set_spread(value)}
        />
      </label>
    }
    <button
      class="small"
      aria-pressed={viewpoint.sees_through}
      on.click={viewpoint.toggle_see_through()}
    >
      <Icon name={icons.scan_eye}/><span>"Hidden edges"</span>
    </button>
    <button class="small" aria-pressed={viewpoint.up == :y} on.click={viewpoint.toggle_up()}>
      "Y is up"
    </button>
    if proposing.is_on {
      <div class="legend-row">
        <p class="legend">
          <strong>"Mended copy"</strong>
          <span class="mark-new">"New"</span>
          <span class="mark-changed">"Changed"</span>
        </p>
      </div>
    }
  </div>
  <div class="dark">
    // The button that shows everything is needed at any zoom, since it also undoes a turn.
    <buttons.Buttons
      can_zoom_in={viewpoint.eye.zoom < most_zoom}
      can_zoom_out={true}
      on.zoom={viewpoint.zoom_by(value)}
    />
  </div>
}
