// Hangs a swing at rest, with the wraps that it had on an earlier visit.
import vectors { vec3 }
import ../rules/chains { Chains, Side, most_wraps, to_meters }
import ../rules/winding { Place, Winding }
import ./frame
import ./rigging { top_of }
import ./seat { Seat, hook_rise }
import ./swing { Swing }
import ../rules/counts { Counts }

// Four seconds, which is enough for the most lopsided seat to tip and find its place.
const steps_to_find_rest = 1920

// The seat starts this far short of its chain's length, in meters. On a last wrap there's only just
// room for its hook between the bar and the end of the chain.
const spare_length = 0.021

// Returns none if the chains are too short for these counts, or could never be freed from them.
pub fn hang(counts: Counts) -> Swing? {
  claim if result is some(hung) {
    hung.chains.left.turns == counts.left and hung.chains.right.turns == counts.right
  }

  claim if result is some(hung) { hung.chains.twist.turns == 0 and hung.is_possible() }
  claim if counts.left.abs() > 5 or counts.right.abs() > 5 { result is none }
  claim if (counts.left - counts.right).abs() > 9 { result is none }

  if not can_take(counts.left) or not can_take(counts.right) { return none }
  if counts == Counts { left: 0, right: 0 } { return Swing {} }
  swing = settled(held_level(counts))
  is_as_asked = swing.counts() == counts and swing.chains.twist.turns == 0
  if is_as_asked and swing.is_possible() { swing } else { none }
}

fn can_take(wraps: Int) -> Bool { -most_wraps <= wraps <= most_wraps }

// The seat is level, with one hook straight under the coil of its shorter chain.
fn held_level(counts: Counts) -> Swing {
  below = Place.of(0.0, -1.0)
  chains = Chains {
    left: Winding.resumed(counts.left, below),
    right: Winding.resumed(counts.right, below),
  }

  shorter: Side = if counts.left.abs() > counts.right.abs() { :left } else { :right }
  x = top_of(chains, shorter).x - frame.sign_of(shorter) * frame.half_gap
  drop = to_meters(chains.lengths(shorter).hanging) - spare_length + hook_rise
  Swing { seat: Seat { position: vec3(x, frame.bar_height - drop, 0.0) }, chains }
}

// A seat moves fastest at the bottom of a swing. So stopping it whenever it begins to slow brings
// it to rest in seconds, where drag would take minutes.
fn settled(take swing: Swing) -> Swing {
  for _ in 0..steps_to_find_rest {
    before = swing.seat.kinetic_energy()
    _ = swing.step()
    if swing.seat.kinetic_energy() < before { swing.seat.stop() }
  }

  swing.seat.stop()
  swing
}
