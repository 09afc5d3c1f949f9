import ./camera { Framing }

test "a cyclist's area reaches their helmet, elbows and back tire, however they lean" {
  framing = Framing { distance: 15.5, altitude: 7.4, horizon: 0.14, subject_y: 0.62 }
  camera = Camera.on(Vector {}, 0.0, framing, 1200.0, 800.0)
  lean = each(-0.4, 0.0, 0.4)
  cyclist = Cyclist {
    position: Vector {},
    heading: 0.0,
    lean,
    crank_angle: 0.0,
    is_standing: false,
    jersey: "red",
    skin: "tan",
  }

  area = cyclist_area(camera, cyclist)
  for (ahead, right, up) in [
    (0.48, 0.0, 1.48), (0.34, -0.28, 1.0), (0.34, 0.28, 1.0), (-0.6, 0.0, 0.05),
  ] {
    pixel = camera.project(Vector { x: right + up * lean, y: ahead }, up: up)
    expect area.left < pixel.x < area.right and area.top < pixel.y < area.bottom
  }

  expect area.right - area.left < 60.0 and area.bottom - area.top < 120.0
}
