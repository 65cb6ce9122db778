// What's kept of a swing from one visit to the next, and what the page opens with.
import json { Json }
import ./monitor { Monitor }
import ./physics/playground { Playground }
import ./physics/resting
import ./physics/swing { Swing }
import ./rules/report { Counts }

// The seat's place isn't kept, so no damage can leave it somewhere that it can't be played from.
// `tab` is the one that saved it, which makes two tabs' saves differ even when their swings don't.
pub data Kept { counts: Counts, monitor: Monitor, is_helped: Bool, tab: Text }
pub Kept is Json { is_saved = true }

pub fn Kept.new(playground: Playground, monitor: Monitor, tab: Str) -> Kept {
  Kept { counts: playground.swing.counts(), monitor, is_helped: playground.is_helped, tab }
}

// As it stands, this is a new swing with a clean sign.
pub data Opening { swing: Swing = Swing {}, monitor: Monitor = Monitor(), is_helped: Bool = false }

// Returns none if the text can't be read, or its swing is impossible.
pub fn restore(text: Str) -> Opening? {
  kept = try json.try_decode<Kept>(text)
  swing = try resting.hang(kept.counts)
  if not kept.monitor.could_have_seen(kept.counts) { return none }
  Opening { swing, monitor: kept.monitor, is_helped: kept.is_helped }
}
