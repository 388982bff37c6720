import ../testing/meshes { at }

const frame = Frame { width: 300, height: 100 }
const level = Camera { yaw: 0.0, pitch: 0.0 }

fn seen(camera: Camera, position: Position) -> Spot {
  camera.lens(frame).project(position).map(part => part.round())
}

test "looking north, east is to the right, up is up, and south is near" {
  expect seen(level, at(1, 0, 0)) == at(197, 50, 0)
  expect seen(level, at(0, 0, 1)) == at(150, 3, 0)
  expect seen(level, at(0, -1, 0)) == at(150, 50, 47)
}

test "the near side follows a drag, and the building never tips over" {
  var camera = level
  camera.turn(20.0, 20.0)
  near = seen(camera, at(0, -1, 0))
  expect near.x > 150.0 and near.y > 50.0
  camera.turn(0.0, 9000.0)
  expect camera.pitch == pi / 2.0
}

test "a slide moves the picture by just that many pixels" {
  var camera = Camera { zoom: 3.0 }
  camera.slide(12.0, -7.0, frame)
  expect seen(camera, at(0, 0, 0)) == at(162, 43, 0)
}

expect Camera { yaw: 0.1 }.toward(Camera { yaw: tau - 0.1 }, 0.5).yaw.is_near(0.0, 1.0e-9)
