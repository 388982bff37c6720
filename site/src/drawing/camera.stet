// Where the building is seen from. It looks at a scene that fits in a ball of radius 1, with Z up.
import math { pi, tau }
import ../rules/mesh { Position }

const least_zoom = 0.5
pub const most_zoom = 400.0

const radians_per_pixel = 0.008
const share_of_frame = 0.47

// With no yaw it looks north, and a positive pitch looks down. `target` is in the frame's middle.
pub data Camera {
  yaw: F64 = 0.55,
  pitch: F64 = 0.42,
  zoom: F64 = 1.0,
  target: Position = Position.zero(),
}

// The direction from the building to the viewer.
pub fn Camera.back(self) -> Position {
  Position { x: @yaw.sin() * @pitch.cos(), y: -@yaw.cos() * @pitch.cos(), z: @pitch.sin() }
}

// The near side of the building follows a drag of this many pixels.
pub fn Camera.turn(edit self, dx: F64, dy: F64) {
  @yaw = (@yaw - dx * radians_per_pixel).floor_mod(tau)
  @pitch = (@pitch + dy * radians_per_pixel).clamp(-pi / 2.0, pi / 2.0)
}

pub fn Camera.magnify(edit self, factor: F64) {
  @zoom = (@zoom * factor).clamp(least_zoom, most_zoom)
}

pub fn Camera.slide(edit self, dx: F64, dy: F64, frame: Frame) {
  lens = @lens(frame)
  @target += (lens.up * dy - lens.right * dx) / lens.scale
}

// Part of the way to another camera, turning the shorter way round.
pub fn Camera.toward(self, goal: Camera, share: F64) -> Camera {
  Camera {
    yaw: @yaw + ((goal.yaw - @yaw + pi).floor_mod(tau) - pi) * share,
    pitch: @pitch + (goal.pitch - @pitch) * share,
    zoom: 1.0 / ((1.0 - share) / @zoom + share / goal.zoom),
    target: @target.mix(goal.target, share),
  }
}

// A picture's size in pixels.
pub data Frame { width: Int, height: Int }

// A camera's parallel projection onto a frame.
pub data Lens {
  right: Position,
  up: Position,
  back: Position,
  target: Position,
  scale: F64,
  frame: Frame,
}

pub fn Camera.lens(self, frame: Frame) -> Lens {
  right = Position { x: @yaw.cos(), y: @yaw.sin(), z: 0.0 }
  back = @back()
  scale = F64(min(frame.width, frame.height)) * share_of_frame * @zoom
  Lens { right, up: back.cross(right), back, target: @target, scale, frame }
}

// A place in the frame, in pixels from its top left corner. The nearer of two has the greater z.
pub type Spot = Position

pub fn Lens.project(self, position: Position) -> Spot {
  offset = (position - @target) * @scale
  Spot {
    x: F64(@frame.width) / 2.0 + offset.dot(@right),
    y: F64(@frame.height) / 2.0 - offset.dot(@up),
    z: offset.dot(@back),
  }
}
