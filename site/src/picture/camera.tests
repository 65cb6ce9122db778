test "the point that's drawn at a pixel is found again" (y: u8, z: i8, turn: i8) {
  var camera = Camera {}
  camera.orbit(F64(turn))
  point = vec3(0.2, F64(y) / 60.0, F64(z) / 70.0)
  lens = camera.lens()
  expect (lens.unproject(lens.project(point), point, frame.rightward) - point).length() < 1e-9
}

test "a whole loop fits on a phone and on a desktop, from any side" {
  (width, height) = each((390.0, 480.0), (1280.0, 720.0), (360.0, 700.0))
  radius = each(0.6, 1.0, 1.3, 1.6, 2.0)
  var camera = Camera { width, height, yaw: each(least_yaw, Camera {}.yaw, most_yaw) }
  camera.make_room(radius, 1.0)
  lens = camera.lens()
  for degrees in 0..360 {
    pixel = lens.project(frame.around_bar(0.0, F64(degrees).to_radians(), radius))
    expect 0.0 < pixel.x < width and 0.0 < pixel.y < height
  }
}

test "the bar stays in the picture at the most zoom" {
  var camera = Camera { width: 1280.0, height: 700.0 }
  camera.zoom_by(100.0)
  expect camera.lens().project(vec3(frame.bar_end, frame.bar_height, 0.0)).y > 0.0
}
