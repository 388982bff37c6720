// The drawing of the building: a canvas for its faces, under an SVG for its lines.
import browser
import icons { Icon }
import extra/gestures
import ../choosing
import ../drawing/finishes { choose_finishes, hang_veils, light_up, mark_mended }
import ../drawing/ground { grid_meters }
import ../drawing/painting { paint }
import ../inspection
import ../proposing
import ../viewpoint
import ../wording/caption { caption_of }
import ../wording/change_words { change_title }
import ../wording/measures { length_text }
import ./callouts { Callouts }
import ./linework { Linework }
import ./view_tools { ViewTools }

// An arrow key turns the building as far as a drag of this many pixels.
const key_step = 30.0

pub view Stage() {
  <section class="stage" aria-label="Drawing">
    <Drawing/>
    <Callouts/>
    <ViewTools/>
    <div class="foot">
      if proposing.picked_line is some(line) {
        <button class="small" on.click={proposing.strike_picked()}>
          <Icon name={icons.strikethrough}/>"Strike out line {line}"
        </button>
      }
      <p class="caption" aria-live="polite">
        if inspection.chosen is some(choice) {
          <span>
            {caption_of(
              choice,
              inspection.drawn.mesh,
              inspection.findings,
              inspection.parts,
              proposing.mended?.origins,
            )}
          </span>
        } else if inspection.change is some(change) {
          <span>{change_title(change)}</span>
        } else {
          <span>
            "Drag to turn · Pick a face to find its line"
            <span class="wide-only">" · {length_text(grid_meters(viewpoint.shown))} grid"</span>
          </span>
        }
      </p>
    </div>
  </section>
}

view Drawing() {
  var pointers = gestures.Pointers()
  var is_sliding = false

  <div
    class="drawing"
    role="img"
    aria-label="Drawing of the building. The arrow keys turn it."
    tabindex="0"
    on.keydown={steer(event)}
    on.mount={watch_size(element)}
    on.pointerdown={
      @is_sliding = event.shift or event.button != 0
      @pointers.press(event)
    }
    on.pointermove={
      if @pointers.move(event) is some(motion) { viewpoint.follow(motion, slides: @is_sliding) }
    }
    on.pointerup={
      if @pointers.lift(event) and event.button == 0 { choosing.choose_at(event.x, event.y) }
    }
    on.pointercancel={@pointers.cancel(event)}
    on.contextmenu={event.prevent_default()}
    on.wheel.prevent={viewpoint.follow(gestures.wheel(event, always_zooms: true))}
  >
    <Faces/>
    <Linework/>
  </div>
}

fn steer(event: KeyEvent) {
  if event.ctrl or event.meta or event.alt { return }
  match event.key {
    "ArrowLeft" => nudge(-key_step, 0.0, event.shift)
    "ArrowRight" => nudge(key_step, 0.0, event.shift)
    "ArrowUp" => nudge(0.0, -key_step, event.shift)
    "ArrowDown" => nudge(0.0, key_step, event.shift)
    "+" | "=" => viewpoint.zoom_by(2.0)
    "-" => viewpoint.zoom_by(0.5)
    "0" => viewpoint.zoom_by(0.0)
    else => return
  }

  event.prevent_default()
}

fn nudge(dx: F64, dy: F64, slides: Bool) {
  viewpoint.follow(gestures.Motion { x: 0.0, y: 0.0, dx, dy, pointer_count: 1 }, slides: slides)
}

fn watch_size(element: HTMLElement) {
  ResizeObserver(_ => {
    box = element.get_bounding_client_rect()
    viewpoint.resize(box.width, box.height)
  }).observe(element)
}

view Faces() {
  live finishes = mark_mended(
    choose_finishes(viewpoint.shown, inspection.findings.defects),
    proposing.mended?.marks else [],
  )
  live colors = light_up(@finishes, inspection.lit.faces)
  live veils = hang_veils(viewpoint.shown, inspection.findings.defects)

  // The pixels aren't a live value, since copying and comparing them would cost more than painting.
  task repaint {
    restart on viewpoint.lens, viewpoint.shown, @colors, @veils

    await next_draw()
    pen = document.element("canvas#faces").get_context("2d") else return
    pixels = paint(viewpoint.shown, viewpoint.lens, viewpoint.front, @colors, @veils)
    pen.put_image_data(ImageData(Uint8ClampedArray(pixels), viewpoint.frame.width), 0, 0)
  }

  <canvas id="faces" width={viewpoint.frame.width} height={viewpoint.frame.height}></canvas>
}
