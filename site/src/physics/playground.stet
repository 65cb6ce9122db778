// Everything that moves, advanced by the clock in steps of one size, whatever the screen's rate.
import ../rules/chains { Side }
import ./droop { Droop }
import ./swing { Impacts, Swing, step_seconds }

pub type Playground { pub readonly swing: Swing, droops: [Droop; 2], unspent_seconds: F64 = 0.0 }

pub fn Playground.new(swing: Swing = Swing {}) -> Playground {
  Playground { swing, droops: [Droop(swing, :left), Droop(swing, :right)] }
}

pub fn Playground.droop(self, side: Side) -> read Droop { @droops[Int(side)] }

// Returns the hardest impacts in that time.
pub fn Playground.advance(edit self, seconds: F64) -> ignorable Impacts {
  var hardest = Impacts {}
  @unspent_seconds += seconds
  while @unspent_seconds >= step_seconds {
    @unspent_seconds -= step_seconds
    hardest = hardest.or_harder(@swing.step())
    for edit droop in @droops { droop.step(@swing) }
  }

  hardest
}
