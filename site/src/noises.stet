// Works out which noises the swing made between one frame and the next.
import ./physics/frame
import ./physics/swing { Impacts, Swing }
import ./rules/chains { Side }

// A loudness is from 0 to 1.
pub type Noise = clink | creak(loudness: F64) | crash(loudness: F64) | gong(loudness: F64) | whistle

// There's a clink each time that this much chain is wound on or off, in micrometers.
const clink_length = 28_000

pub fn between(before: Swing, after: Swing, impacts: Impacts) -> List<Noise> {
  var heard = List<Noise>()
  if impacts.jerk > 0.0 { heard.push(:crash(loudness(impacts.jerk))) }
  if impacts.knock > 0.0 { heard.push(:gong(loudness(impacts.knock))) }
  if Side.all.any(side => clinks(before, side) != clinks(after, side)) { heard.push(:clink) }

  // The bolts creak as the seat swings through the bottom.
  speed = after.seat.velocity.z.abs()
  has_crossed = (before.seat.position.z < 0.0) != (after.seat.position.z < 0.0)
  if has_crossed and speed > 0.6 and after.seat.position.y < frame.bar_height {
    heard.push(:creak(loudness(speed)))
  }

  heard
}

fn clinks(swing: Swing, side: Side) -> Int { swing.chains.lengths(side).hanging / clink_length }

fn loudness(speed: F64) -> F64 { min(speed / 8.0, 1.0) }
