// The park on a late afternoon. It's painted only when the camera moves.
import browser
import math { tau }
import random
import vectors { vec3 }
import ../physics/frame { Vector, forward, rightward, upward }
import ./brush { Brush, Paint, ring }
import ./tower

const pit_center = vec3(-1.1, 0.0, 0.0)
const fence_radius = 15.0
const clouds = 26

pub fn draw(brush: Brush, width: F64, height: F64) {
  // The seed is fixed, so that it's the same park each time that it's painted.
  var chance = random.new(7)
  draw_sky_and_grass(brush, width, height)
  for i in 0..clouds { draw_cloud(brush, edit chance, i) }
  draw_trees(brush, edit chance, 70.0, 300, Paint { hue: 44.0, saturation: 36.0, lightness: 77.0 })
  draw_trees(brush, edit chance, 46.0, 110, Paint { hue: 72.0, saturation: 21.0, lightness: 68.0 })
  draw_trees(brush, edit chance, 30.0, 44, Paint { hue: 104.0, saturation: 20.0, lightness: 58.0 })
  draw_fence(brush)
  for _ in 0..900 { draw_tuft(brush, edit chance) }
  draw_pit(brush, edit chance)
  tower.draw(brush)
}

fn draw_sky_and_grass(brush: Brush, width: F64, height: F64) {
  (pen, horizon) = (brush.pen, brush.lens.center.y)
  sky = pen.create_linear_gradient(0, 0, 0, horizon)
  sky.add_color_stop(0, "#6fa3c9")
  sky.add_color_stop(0.5, "#c3d0d2")
  sky.add_color_stop(0.82, "#fbdcb4")
  sky.add_color_stop(1, "#ffcf9b")
  pen.fill_style = sky
  pen.fill_rect(0, 0, width, height)

  grass = pen.create_linear_gradient(0, horizon, 0, height)
  grass.add_color_stop(0, "#c9c58c")
  grass.add_color_stop(0.3, "#96ad63")
  grass.add_color_stop(1, "#5f8a4b")
  pen.fill_style = grass
  pen.fill_rect(0, horizon, width, height)
}

fn on_ground(angle: F64, radius: F64) -> Vector { vec3(angle.sin(), 0.0, angle.cos()) * radius }

// Things round the edge of the park are left out when they're beside the viewer, or behind.
fn is_beyond_swing(brush: Brush, point: Vector) -> Bool { point.dot(brush.lens.back) < 0.0 }

fn draw_cloud(brush: Brush, edit chance: random.Rng, index: Int) {
  height = 22.0 + F64(index % 3) * 11.0 + chance.float() * 5.0
  center = on_ground(F64(index) / F64(clouds) * tau, 100.0) + upward * height
  size = 3.0 + chance.float() * 4.0
  if not is_beyond_swing(brush, center) { return }

  // The puffs are one path, so that they don't show through each other.
  brush.pen.begin_path()
  for (along, radius) in [(-1.0, 0.2), (-0.6, 0.36), (-0.1, 0.5), (0.45, 0.38), (0.9, 0.24)] {
    puff = center + (brush.lens.right * along + upward * (radius * 0.6)) * size
    brush.trace(
      ring(puff, brush.lens.right * (radius * size * 1.3), upward * (radius * size * 0.7), 28)
    )
  }

  brush.pen.fill_style = "rgb(255 246 232 / 0.5)"
  brush.pen.fill()
}

fn draw_trees(brush: Brush, edit chance: random.Rng, radius: F64, count: Int, leaves: Paint) {
  for i in 0..count {
    foot = on_ground((F64(i) + chance.float()) / F64(count) * tau, radius)
    size = (0.75 + chance.float() * 0.7) * (1.0 + radius / 70.0)
    paint = Paint { ..leaves, hue: leaves.hue - chance.float().powi(3) * leaves.hue * 0.45 }
    if is_beyond_swing(brush, foot) { draw_tree(brush, foot, size, paint) }
  }
}

fn draw_tree(brush: Brush, foot: Vector, size: F64, leaves: Paint) {
  (right, up) = (brush.lens.right * size, upward * size)
  brush.line([foot, foot + up * 1.4], size * 0.13, leaves.lit(0.82))
  brush.disc(foot + up * 1.25 + right * 0.45, size * 0.62, leaves.lit(0.95))
  brush.disc(foot + up * 1.3 - right * 0.45, size * 0.66, leaves.lit(1.0))
  brush.disc(foot + up * 1.8, size * 0.72, leaves.lit(1.0))
  brush.disc(foot + up * 1.95 - right * 0.2, size * 0.42, leaves.lit(1.05))
}

fn draw_fence(brush: Brush) {
  pickets = 420
  for i in 0..pickets {
    foot = on_ground(F64(i) / F64(pickets) * tau, fence_radius)
    next = on_ground(F64(i + 1) / F64(pickets) * tau, fence_radius)
    if not is_beyond_swing(brush, foot) { continue }
    for rail in [0.22, 0.6] {
      brush.line([foot + upward * rail, next + upward * rail], 0.05, "#d9cba8")
    }

    brush.line([foot, foot + upward * 0.78], 0.09, "#efe2c2")
  }
}

fn draw_tuft(brush: Brush, edit chance: random.Rng) {
  foot = on_ground(chance.float() * tau, 2.0 + chance.float() * 12.0)
  if brush.lens.depth(foot) < 2.0 { return }
  (right, up) = (brush.lens.right * 0.03, upward * 0.07)
  brush.line(
    [foot - right + up * 0.7, foot, foot + up, foot, foot + right + up * 0.6],
    0.01,
    "rgb(60 100 50 / 0.3)",
  )
}

fn draw_pit(brush: Brush, edit chance: random.Rng) {
  brush.polygon(ring(pit_center, rightward * 3.62, forward * 3.32, 80), "#9a7350")
  brush.polygon(ring(pit_center, rightward * 3.5, forward * 3.2, 80), "#e9c894")

  // Years of feet have scuffed a hollow under the seat.
  for size in [1.0, 0.75, 0.5] {
    brush.polygon(
      ring(frame.zero, rightward * (0.5 * size), forward * (1.3 * size), 40),
      "rgb(160 110 60 / 0.1)",
    )
  }

  for i in 0..900 {
    grain = pit_center + on_ground(chance.float() * tau, chance.float().sqrt() * 3.15)
    color = if i % 3 == 0 { "rgb(255 245 220 / 0.6)" } else { "rgb(150 105 60 / 0.25)" }
    brush.line([grain, grain + brush.lens.right * 0.012], 0.008, color)
  }
}
