// What's known of a throw, in whole numbers, rounded just as the page shows them.
import ./counts { Counts }

// How a throw began. `is_down` is whether both hooks were below the bar, and `is_near_ground`
// whether the seat's middle was under 1 m up.
pub data Release {
  counts: Counts,
  is_helped: Bool,
  is_down: Bool,
  is_near_ground: Bool,
  is_by_twist_grip: Bool,
}

pub fn Release.can_earn(self) -> Bool { @is_down and not @is_helped }

pub fn Release.is_low_start(self) -> Bool {
  @is_near_ground and @counts == Counts { left: 0, right: 0 }
}

// The speed is in tenths of a meter a second, the height in centimeters above the bar's axis, and
// the spin in turns a minute.
pub data Report { speed: Int, highest: Int, changes: Counts, fastest_spin: Int }
