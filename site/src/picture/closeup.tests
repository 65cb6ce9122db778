import ./camera { closest }

test "on a phone or a tablet the glass is whole, and hides none of the bar from any view" {
  (width, height) =
    each((390.0, 416.0), (360.0, 385.0), (320.0, 295.0), (800.0, 272.0), (768.0, 594.0))
  var camera = Camera { width, height, closeness: each(1.0, closest) }
  camera.orbit(each(-1000.0, 0.0, 1000.0))
  camera.zoom_by(each(0.1, 1.0, 10.0))
  (center, radius) = place_for(camera)
  expect radius <= center.x <= width - radius and radius <= center.y <= height - radius
  for share in 0..=50 {
    x = frame.tower_wall + (frame.bar_end - frame.tower_wall) * F64(share) / 50.0
    expect (camera.lens().project(vec3(x, frame.bar_height, 0.0)) - center).length() > radius + 15.0
  }
}
