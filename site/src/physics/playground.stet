// Everything that moves, advanced by the clock in steps of one size, whatever the screen's rate.
import ../rules/chains { Side }
import ./droop { Droop }
import ./frame { Vector }
import ./hand { Hand }
import ./stunts { Performance, Stunt }
import ./swing { Impacts, Swing, is_counted, step_seconds }

pub type Playground {
  pub readonly swing: Swing,
  pub readonly hand: Hand? = none,
  pub readonly performance: Performance? = none,
  droops: [Droop; 2],
  unspent_seconds: F64 = 0.0,
}

pub fn Playground.new(swing: Swing = Swing {}) -> Playground {
  Playground { swing, droops: [Droop(swing, :left), Droop(swing, :right)] }
}

pub fn Playground.droop(self, side: Side) -> read Droop { @droops[Int(side)] }

// There's one hand, so taking hold of the seat ends any stunt, and so does starting another.
pub fn Playground.hold(edit self, with_hand: Hand) {
  @performance = none
  @hand = with_hand
}

pub fn Playground.perform(edit self, stunt: Stunt) { @performance = Performance(stunt, @swing) }

// Without a velocity, the seat keeps the one that it has.
pub fn Playground.let_go(edit self, velocity: Vector?) {
  @hand = none
  if velocity is some(thrown) { hand.throw(edit @swing, thrown) }
}

// Returns the hardest impacts in that time.
pub fn Playground.advance(edit self, seconds: F64) -> ignorable Impacts {
  var hardest = Impacts {}
  @unspent_seconds += seconds
  while @unspent_seconds >= step_seconds {
    @unspent_seconds -= step_seconds
    hardest = hardest.or_harder(@step())
  }

  hardest
}

fn Playground.step(edit self) -> Impacts {
  // No stunt or hand can get round the rules that the swing keeps.
  claim is_counted(old @swing, @swing)
  claim if (old @swing).is_within_reach() { @swing.is_within_reach() }

  if edit @performance is some(performance) {
    @hand = performance.step(edit @swing)
    if @hand is none { @performance = none }
  }

  if @hand is some(holding) { holding.act(edit @swing) }
  impacts = @swing.step(is_held: @hand is not none)
  for edit droop in @droops { droop.step(@swing) }
  impacts
}
