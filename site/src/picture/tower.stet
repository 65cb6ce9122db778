// The climbing tower that the bar sticks out from. The camera only ever sees its front and its
// right side, so the parts are painted in one order, from back to front.
import vectors { vec3 }
import ../physics/frame { Vector, bar_height, tower_wall }
import ./brush { Brush, Paint, shadow_of }

const timber = Paint { hue: 26.0, saturation: 44.0, lightness: 48.0 }
const boards = Paint { hue: 32.0, saturation: 52.0, lightness: 60.0 }
const roofing = Paint { hue: 186.0, saturation: 38.0, lightness: 38.0 }
const slide = Paint { hue: 42.0, saturation: 85.0, lightness: 60.0 }

const left = tower_wall - 1.2
const right = tower_wall
const front = 0.6
const back = -0.6
const post = 0.11
const deck = 1.25
const eaves = 2.95
const peak = vec3((left + right) / 2.0, 3.75, 0.0)

pub fn draw(brush: Brush) {
  draw_shadow(brush)
  draw_post(brush, left, back)
  draw_railing(brush, vec3(left, 0.0, back + post), vec3(0.03, 0.0, 0.13))
  draw_railing(brush, vec3(left + post, 0.0, back), vec3(0.13, 0.0, 0.03))
  draw_post(brush, right - post, back)
  brush.block(vec3(left, deck - 0.1, back), vec3(right, deck, front), timber)
  draw_post(brush, left, front - post)
  draw_railing(brush, vec3(right - 0.03, 0.0, back + post), vec3(0.03, 0.0, 0.13))
  draw_slide(brush)
  draw_post(brush, right - post, front - post)
  brush.block(
    vec3(right - post, bar_height - 0.13, back),
    vec3(right + 0.02, bar_height + 0.13, front),
    timber,
  )
  draw_roof(brush)
}

fn draw_post(brush: Brush, x: F64, z: F64) {
  brush.block(vec3(x, 0.0, z), vec3(x + post, eaves, z + post), timber)
}

// A row of boards of this size, which runs along whichever way they're wider.
fn draw_railing(brush: Brush, start: Vector, size: Vector) {
  stride = if size.x > size.z { vec3(0.165, 0.0, 0.0) } else { vec3(0.0, 0.0, 0.165) }
  for i in 0..6 {
    foot = start + stride * (F64(i) + 0.1) + frame.upward * (deck - 0.1)
    brush.block(foot, foot + size + frame.upward * 0.8, boards)
  }
}

// The slide's edge from top to bottom, which levels out at each end.
fn slide_edge(x: F64, lift: F64) -> List<Vector> {
  List.filled_by(17, i => {
    along = F64(i) / 16.0
    drop = along * along * (3.0 - 2.0 * along)
    vec3(x, deck - drop * (deck - 0.1) + lift, front + along * 2.0)
  })
}

fn draw_slide(brush: Brush) {
  (far, near) = (left + 0.3, right - 0.3)
  brush.polygon(slide_edge(far, 0.0) + slide_edge(far, 0.13).reversed(), slide.lit(0.86))
  brush.polygon(slide_edge(far, 0.0) + slide_edge(near, 0.0).reversed(), slide.lit(1.12))
  brush.polygon(slide_edge(near, -0.05) + slide_edge(near, 0.13).reversed(), slide.lit(0.8))
  for x in [far, near] { brush.line(slide_edge(x, 0.13), 0.03, slide.lit(1.0)) }
}

// The roof's corners, beginning at the back on the left.
fn roof_corners() -> [Vector; 4] {
  overhang = 0.16
  (x0, x1, z0, z1) = (left - overhang, right + overhang, back - overhang, front + overhang)
  [vec3(x0, eaves, z0), vec3(x0, eaves, z1), vec3(x1, eaves, z1), vec3(x1, eaves, z0)]
}

fn draw_roof(brush: Brush) {
  corners = roof_corners()
  brush.polygon(corners, roofing.lit(0.55))
  brush.polygon([corners[1], corners[2], peak], roofing.lit(1.15))
  brush.polygon([corners[2], corners[3], peak], roofing.lit(0.85))
  brush.line([peak, peak + frame.upward * 0.42], 0.02, timber.lit(0.7))
  pennant = [vec3(0.0, 0.42, 0.0), vec3(0.2, 0.32, -0.26), vec3(0.0, 0.24, 0.0)]
  brush.polygon(pennant.map(corner => peak + corner), "#d9503a")
}

fn draw_shadow(brush: Brush) {
  shade = "rgb(70 50 70 / 0.16)"
  brush.polygon(roof_corners().map(shadow_of), shade)
  floor = [
    vec3(left, deck, back),
    vec3(left, deck, front),
    vec3(right, deck, front),
    vec3(right, deck, back),
  ]
  brush.polygon(floor.map(shadow_of), shade)
  for corner in floor {
    brush.line([Vector { ..corner, y: 0.0 }, shadow_of(Vector { ..corner, y: eaves })], 0.05, shade)
  }

  brush.polygon(
    (slide_edge(left + 0.3, 0.0) + slide_edge(right - 0.3, 0.0).reversed()).map(shadow_of),
    shade,
  )
}
