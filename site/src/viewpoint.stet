// How the building is being looked at, and what can be seen from there.
import extra/gestures { Motion }
import ./drawing/aiming { aim, aim_at_change, aim_at_defect }
import ./drawing/camera { Camera, Frame }
import ./drawing/painting { find_front_faces }
import ./drawing/scene { Scene, UpAxis }
import ./inspection

const flight_milliseconds = 550.0

pub var eye = Camera {}
pub var frame = Frame { width: 2, height: 2 }
pub var up = UpAxis.z
pub var spread_percent = 0
pub var sees_through = false

// The chosen defect's pin may have had to move to be seen.
var chosen_perch: Size = 0

pub live shown = Scene(
  inspection.drawn.mesh,
  inspection.findings.model,
  up: @up,
  spread: F64(@spread_percent) / 100.0,
)

pub live lens = @eye.lens(@frame)
pub live front = find_front_faces(@shown, @lens)

pub live is_moving = fly_to.running or come_to_rest.running

action come_to_rest() {
  restart if running

  await sleep(200ms)
}

pub fn resize(width: F64, height: F64) {
  @frame = Frame {
    width: width.round().to_int_clamped(2),
    height: height.round().to_int_clamped(2),
  }
}

// A drag turns the building, unless it `slides`. A pinch or the wheel zooms about its own middle.
pub fn follow(motion: Motion, slides: Bool = false) {
  fly_to.stop()
  come_to_rest()
  if motion.pointer_count == 1 and not slides {
    @eye.turn(motion.dx, motion.dy)
    return
  }

  (x, y) = (motion.x - F64(@frame.width) / 2.0, motion.y - F64(@frame.height) / 2.0)
  @eye.slide(motion.dx - x, motion.dy - y, @frame)
  @eye.magnify(motion.scale)
  @eye.slide(x, y, @frame)
}

pub fn start_over() {
  fly_to.stop()
  @eye = Camera {}
  @up = :z
  @spread_percent = 0
}

// A factor of 0 goes back to the first view.
pub fn zoom_by(factor: F64) {
  var goal = copy @eye
  goal.magnify(factor)
  fly_to(if factor == 0.0 { Camera {} } else { goal })
}

pub fn set_spread(percent: Int) { @spread_percent = percent }
pub fn toggle_see_through() { @sees_through = not @sees_through }

pub fn toggle_up() {
  @up = if @up == :z { :y } else { :z }
}

pub fn perch_of(defect: Size) -> Size {
  if inspection.chosen == :defect(defect) { @chosen_perch } else { 0 }
}

pub fn put_pin_back() { @chosen_perch = 0 }

pub fn face_the_choice() {
  defects = inspection.findings.defects
  if inspection.chosen is some(:defect(index)) {
    shot = aim_at_defect(@eye, @frame, @shown, defects[index], inspection.lit, defects)
    @chosen_perch = shot.perch
    fly_to(shot.camera)
  } else if inspection.chosen_change is not none {
    fly_to(aim_at_change(@eye, @frame, @shown, inspection.lit, defects))
  } else {
    fly_to(aim(@eye, @shown, inspection.lit))
  }
}

action fly_to(goal: Camera) {
  restart if running

  if not Window.matches_media("(prefers-reduced-motion: reduce)") {
    from = @eye
    start = await Window.next_frame()
    loop {
      share = (await Window.next_frame() - start) / flight_milliseconds
      if share >= 1.0 { break }

      // It eases in and out.
      @eye = from.toward(goal, share * share * (3.0 - 2.0 * share))
    }
  }

  @eye = goal
}
