import ./physics/playground { Playground }
import ./physics/stunts { Stunt }

fn watching(stunts: [Stunt]) -> Monitor {
  var playground = Playground(), monitor = Monitor()
  for stunt in stunts {
    playground.perform(stunt)
    for _ in 0..600 {
      impacts = playground.advance(1.0 / 60.0)
      monitor.watch(playground.swing, impacts, playground.hand is not none)
    }
  }

  monitor
}

expect watching([:push]).broken == []
expect watching([:unwind]).broken == []
expect watching([:shove]).broken == [:crooked]
expect watching([:toss]).broken == [:high, :crash]
expect watching([:wind_up]).broken == [:twist, :spin]
expect watching([:hurl_crooked]).broken.has(:one_chain)
expect not watching([:hurl, :hurl]).broken.any(rule => rule is :one_chain | :out_of_reach | :mended)
expect watching([:hurl, :hurl, :hurl, :unwind]).remark() == Rule.mended.remark

test "the stunts alone can break every rule" {
  monitor = watching([:shove, :toss, :wind_up, :unwind, :hurl_crooked, :hurl, :hurl, :unwind])
  expect monitor.remark() == "Every rule is broken. The monitor has gone home."
}
