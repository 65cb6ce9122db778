// Play that's drawn from a seed. Tests name the seeds that once found a fault, and any change to
// what's drawn here, or to its order or timing, would lead them to other swings.
import random
import vectors { vec3 }
import ./frame { Vector }

pub fn within(edit chance: random.Rng, most: Vector) -> Vector {
  (vec3(chance.float(), chance.float(), chance.float()) * 2.0 - vec3(1.0, 1.0, 1.0)).times(most)
}

// Anywhere that a hand might haul the seat, from the ground to well above the bar.
pub fn wild_goal(edit chance: random.Rng) -> Vector {
  within(edit chance, vec3(1.0, 1.75, 2.0)) + frame.upward * 1.75
}

pub fn wild_velocity(edit chance: random.Rng) -> Vector {
  within(edit chance, vec3(6.0, 12.0, 16.0))
}
