// A magnifying glass on the bar, in which the wraps are large enough to count.
import browser
import math { tau }
import vectors { vec2, vec3 }
import ../physics/frame
import ../physics/playground { Playground }
import ./apparatus
import ./brush { Brush }
import ./camera { Camera, Pixel }

const subject = vec3(-0.09, frame.bar_height - 0.04, 0.0)

// This many meters fit between the glass's middle and its rim.
const field = 0.48

// Up to this width, style.css puts the panels under the canvas, and not over its sides.
const widest_without_panels = 1024.0

// The glass's middle and its radius. It sits under the page's title, unless the canvas is narrow.
// It would hide the bar there, so it goes down on the sand, below where a wrapped seat swings.
fn place_for(camera: Camera) -> (Pixel, F64) {
  if camera.width > widest_without_panels { return (vec2(130.0, 203.0), 110.0) }
  radius = (min(camera.width, camera.height) * 0.15).clamp(50.0, 110.0)
  (vec2(camera.width - radius - 10.0, camera.height - radius - 10.0), radius)
}

pub fn draw(brush: Brush, playground: Playground, camera: Camera) {
  (center, radius) = place_for(camera)
  pen = brush.pen
  pen.save()
  pen.begin_path()
  pen.arc(center.x, center.y, radius, 0, tau)
  pen.line_width = 6
  pen.stroke_style = "#2c2a38"
  pen.stroke()
  pen.fill_style = "#f6dfc0"
  pen.fill()
  pen.clip()

  // It looks from nearly in front, where the coils lie side by side.
  var lens = Camera { yaw: 0.35 }.lens()
  lens.focal_length = radius / field * lens.depth(subject)
  lens.center += center - lens.project(subject)
  apparatus.draw(Brush { pen, lens }, playground)
  pen.restore()
}
