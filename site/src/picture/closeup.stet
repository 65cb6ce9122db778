// A magnifying glass on the bar, in which the wraps are large enough to count.
import browser
import math { tau }
import vectors { vec2, vec3 }
import ../physics/frame
import ../physics/playground { Playground }
import ./apparatus
import ./brush { Brush }
import ./camera { Camera }

const subject = vec3(-0.09, frame.bar_height - 0.04, 0.0)

// This many meters fit between the glass's middle and its rim.
const field = 0.48

// The glass sits under the page's title.
pub fn draw(brush: Brush, playground: Playground, canvas_width: F64) {
  radius = (canvas_width * 0.15).clamp(50.0, 110.0)
  center = vec2(radius + 20.0, radius * 1.3 + 60.0)
  pen = brush.pen
  pen.save()
  pen.begin_path()
  pen.arc(center.x, center.y, radius, 0, tau)
  pen.line_width = 6
  pen.stroke_style = "#2c2a38"
  pen.stroke()
  pen.fill_style = "#f6dfc0"
  pen.fill()
  pen.clip()

  // It looks from nearly in front, where the coils lie side by side.
  var lens = Camera { yaw: 0.35 }.lens()
  lens.focal_length = radius / field * lens.depth(subject)
  lens.center += center - lens.project(subject)
  apparatus.draw(Brush { pen, lens }, playground)
  pen.restore()
}
