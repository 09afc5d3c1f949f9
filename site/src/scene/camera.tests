const framing = Framing { distance: 10.0, altitude: 5.0, horizon: 0.1, subject_y: 0.6 }

fn looking_north(width: F64) -> Camera { Camera.on(Vector {}, 0.0, framing, width, 500.0) }

test "the subject is where the framing says, and things twice as far are half the size" {
  camera = looking_north(1000.0)
  expect camera.project(Vector {}) == Pixel { x: 500.0, y: 300.0, scale: 50.0 }
  expect camera.project(Vector { x: 2.0, y: 10.0 }, up: 1.0)
    == Pixel { x: 550.0, y: 150.0, scale: 25.0 }
}

test "a phone sees both edges of the road" {
  camera = looking_north(340.0)
  expect camera.project(Vector { x: -3.4 }).x > 0.0 and camera.project(Vector {}).y == 300.0
}

test "a field that runs behind the camera is cut off there" {
  field = [Vector { x: -1.0 }, Vector { x: 1.0 }, Vector { x: 0.0, y: -30.0 }]
  pixels = looking_north(1000.0).outline(field)
  expect pixels.size == 4 and pixels.all(pixel => pixel.y >= 300.0)
  expect not looking_north(1000.0).may_see(Vector { y: -30.0 }, 5.0)
}

test "the picture slides only for something that would be cut off, and only that far" {
  camera = looking_north(340.0)
  expect camera.keeping_in_view(Vector { x: 3.25 }, 1.0) == camera
  expect camera.keeping_in_view(Vector { x: 4.0 }, 1.0).project(Vector { x: 5.0 }).x == 340.0
  expect camera.keeping_in_view(Vector { x: -4.0 }, 1.0).project(Vector { x: -5.0 }).x == 0.0
}
