// Keeps the swing in the browser. It has a key of its own, so no damage to it can reach the dares.
import json
import page
import ./kept { Kept, Opening }
import ./monitor { Monitor }
import ./physics/playground { Playground }

const swing_key = "swing"

var tab_id = page.uuid()

// What this tab last tried to save, and what the browser held after that.
data Save { kept: Kept, stored: Text? }

// This is none until the tab has been played with.
var latest: Save? = none

fn read() -> Text? { Storage.get(:local, swing_key) }

fn write(text: Str?) -> ignorable Bool {
  // The dares, and whatever other pages have stored, are never touched.
  claim before Storage.set(_, written, _) { written == "swing" }

  Storage.set(:local, swing_key, text)
}

pub fn load() -> Opening {
  // Opening a tab changes nothing that's saved.
  claim never uses Storage.set

  text = read() else return Opening()
  kept.restore(text) else Opening()
}

// The swing has just been played with, so it's now the one that's kept.
pub fn keep(playground: Playground, monitor: Monitor) {
  claim before Storage.set(_, written, _) { written == "swing" }

  now = Kept(playground, monitor, @tab_id)
  text = json.encode(now)
  is_saved = write(text)
  @latest = Save { kept: now, stored: if is_saved { text } else { read() } }
}

// A phone can drop a tab with no warning, so each change is saved in the frame that it happens.
pub fn keep_up(playground: Playground, monitor: Monitor) {
  claim if old @latest is none { keep never called }
  claim never uses Storage.set except [keep]

  before = @latest else return
  if Kept(playground, monitor, @tab_id) == before.kept { return }

  // A seat that's still flying mustn't overwrite a swing that has been played with since.
  if read() == before.stored { keep(playground, monitor) } else { @latest = none }
}

// Lends the swing's room to a save that matters more, and returns whether that then succeeded. The
// swing is put back if it still fits.
pub fn give_way_to(save: fn() -> Bool) -> Bool {
  swing = read() else return false
  write(none)
  is_saved = save()
  write(swing)
  is_saved
}
