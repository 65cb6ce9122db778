// What's kept of a swing from one visit to the next, and what the page opens with.
import json { Json }
import ./monitor { Monitor }
import ./physics/playground { Playground }
import ./physics/resting
import ./physics/swing { Swing }
import ./rules/counts { Counts }

// The seat's place isn't kept, so no damage can leave it somewhere that it can't be played from.
// `tab` is the one that saved it, which makes two tabs' saves differ even when their swings don't.
pub data Kept { counts: Counts, monitor: Monitor, is_helped: Bool, tab: Text }
pub Kept is Json { is_saved = true }

pub fn Kept.new(playground: Playground, monitor: Monitor, tab: Str) -> Kept {
  Kept { counts: playground.swing.counts(), monitor, is_helped: playground.is_helped, tab }
}

pub type Opening {
  pub readonly swing: Swing,
  pub readonly monitor: Monitor,
  pub readonly is_helped: Bool,
}
  claim @swing.is_possible()

// A new swing, with a clean sign.
pub fn Opening.new() -> Opening {
  Opening { swing: Swing {}, monitor: Monitor(), is_helped: false }
}

// Returns none if the text can't be read, or its swing is impossible.
pub fn restore(text: Str) -> Opening? {
  // Nothing is made up or mended: it's all of what was kept, or none of it.
  claim if result is some(opening) {
    json.try_decode<Kept>(text) is some(found)
      and opening.swing.counts() == found.counts
      and opening.monitor == found.monitor
      and opening.is_helped == found.is_helped
  }

  kept = try json.try_decode<Kept>(text)
  swing = try resting.hang(kept.counts)
  if not kept.monitor.could_have_seen(kept.counts) { return none }
  Opening { swing, monitor: kept.monitor, is_helped: kept.is_helped }
}

// A swing that comes back is the one that was left, whatever was being done with it.
pub proof fn comes_back_as_left(playground: Playground, monitor: Monitor, tab: Text) {
  spec left = playground.swing.chains
  claim if restore(json.encode(Kept(playground, monitor, tab))) is some(opening) {
    opening.swing.chains.left.turns == left.left.turns
      and opening.swing.chains.right.turns == left.right.turns
      and opening.monitor.broken == monitor.broken
      and opening.is_helped == playground.is_helped
  }
}
