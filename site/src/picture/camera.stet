// Turns points of the playground into points on the canvas, and back.
import vectors { Vec2, vec2, vec3 }
import ../physics/frame { Vector }

pub type Pixel = Vec2<F64>

const distance = 7.0
const eye_height = 1.75

// Between these angles the swing is never seen edge on, and the tower never hides it.
const least_yaw = 0.3
const most_yaw = 1.25

// Any closer, and the bar would be out of the picture.
const most_zoom = 1.25
const least_zoom = 0.75

// The camera moves in this much closer while the swing is calm.
pub const closest = 1.4

// Before any zoom, this many meters fit on the canvas, which is room for a whole loop.
const scene_width = 4.2
const scene_height = 5.1

// The camera stays level, and walks round the swing. At a yaw of 0 it would face it squarely.
pub data Camera {
  width: F64 = 800.0,
  height: F64 = 600.0,
  yaw: F64 = 0.82,
  zoom: F64 = 1.0,
  closeness: F64 = closest,
}

pub fn Camera.orbit(edit self, pixels: F64) {
  @yaw = (@yaw - pixels * 0.004).clamp(least_yaw, most_yaw)
}

pub fn Camera.zoom_by(edit self, factor: F64) {
  @zoom = (@zoom * factor).clamp(least_zoom, most_zoom)
}

// Makes room for a seat that will swing this many meters from the bar. It backs off quickly, to be
// in time for a throw, and comes in again slowly.
pub fn Camera.make_room(edit self, sweep: F64, seconds: F64) {
  wanted = closest - (closest - 1.0) * ((sweep - 0.8) / 0.9).clamp(0.0, 1.0)
  rate = if wanted < @closeness { 7.0 } else { 0.8 }
  @closeness = wanted + (@closeness - wanted) * (-rate * seconds).exp()
}

fn Camera.widest_scale(self) -> F64 { max(min(@width / scene_width, @height / scene_height), 1.0) }

// The pixel for the ground under the swing, which stays put as the camera zooms.
pub fn Camera.anchor(self) -> Pixel {
  vec2(@width / 2.0, min(@height * 0.93, @height / 2.0 + 2.4 * @widest_scale()))
}

pub fn Camera.lens(self) -> Lens {
  scale = @widest_scale() * @zoom * @closeness
  back = vec3(@yaw.sin(), 0.0, @yaw.cos())
  Lens {
    eye: back * distance + frame.upward * eye_height,
    back,
    right: frame.upward.cross(back),
    focal_length: scale * distance,
    center: @anchor() - vec2(0.0, eye_height * scale),
  }
}

// A camera with its trigonometry worked out. `center` is the pixel straight ahead, on the horizon.
pub data Lens { eye: Vector, back: Vector, right: Vector, focal_length: F64, center: Pixel }

pub fn Lens.depth(self, point: Vector) -> F64 { (@eye - point).dot(@back) }

// How many pixels a meter covers at this point.
pub fn Lens.scale_at(self, point: Vector) -> F64 { @focal_length / max(@depth(point), 0.5) }

pub fn Lens.project(self, point: Vector) -> Pixel {
  offset = point - @eye
  @center + vec2(offset.dot(@right), -offset.y) * @scale_at(point)
}

// The point of a plane that's drawn at a pixel. Where the line of sight only grazes the plane, or
// misses it, this is a point of the plane that's far off in that direction.
pub fn Lens.unproject(self, pixel: Pixel, through: Vector, normal: Vector) -> Vector {
  offset = (pixel - @center) / @focal_length
  sight = @right * offset.x - frame.upward * offset.y - @back
  facing = if (@eye - through).dot(normal) < 0.0 { -normal } else { normal }
  reach = (@eye - through).dot(facing) / max(-sight.dot(facing), 0.05)
  through + frame.across(@eye + sight * reach - through, normal)
}
