// Keeps the swing in the browser. It has a key of its own, so no damage to it can reach the dares.
import json
import page
import ./kept { Kept, Opening }
import ./monitor { Monitor }
import ./physics/playground { Playground }

const swing_key = "swing"

var tab_id = page.uuid()

// What this tab last tried to save. It's none until the tab has been played with.
var latest: Kept? = none

pub fn load() -> Opening {
  text = Storage.get(:local, swing_key) else return Opening {}
  kept.restore(text) else Opening {}
}

// The swing has just been played with, so it's now the one that's kept.
pub fn keep(playground: Playground, monitor: Monitor) {
  now = Kept(playground, monitor, @tab_id)
  @latest = now
  _ = Storage.set(:local, swing_key, json.encode(now))
}

// A phone can drop a tab with no warning, so each change is saved in the frame that it happens.
pub fn keep_up(playground: Playground, monitor: Monitor) {
  before = @latest else return
  if Kept(playground, monitor, @tab_id) != before { keep(playground, monitor) }
}
