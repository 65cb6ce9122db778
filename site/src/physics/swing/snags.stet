// The five ways out of a snag, which is a step whose move has been refused. Each tries small moves
// of its own through `moved_to`, so none can break a rule. It gives none if they're all refused.
part of swing

// A shake moves the seat this many meters, and has to free this much of the tighter chain.
const shaking_stride = 0.005
const least_gain = shaking_stride / 4.0

// In radians. Turning back round the bar by this much frees nearly 2 mm of chain.
const loosening_turn = 0.03

// A hook that's nearer the bar's axis than this, in meters, can't be loosened by a sideways shake.
const near_axis = 0.02

// Takes the first way that works. `refused` is where the step would have put the seat, and `pulled`
// is the seat as the hand left it, before anything else had acted on it.
fn Swing.unsnagged(self, refused: Seat, pulled: Seat, is_held: Bool) -> Swing? {
  claim is_way_out(self, result)

  if @shaken() is some(next) { return next }

  // The rest are only for a seat that's held. A free one could spring out hard enough to go over.
  if not is_held { return none }
  if @turned_back() is some(next) { return next }
  if @drawn_off_axis() is some(next) { return next }
  if @sidestepped(refused) is some(next) { return next }
  @pulled_free(pulled)
}

spec fn is_way_out(snagged: Swing, way: Swing?) -> Bool {
  if way is some(next) {
    next.is_possible() and has_followed(snagged, next) and keeps_its_loops(snagged, next)
  }
}

// A small shake in any direction that gives the tighter chain more slack.
fn Swing.shaken(self) -> Swing? {
  claim is_way_out(self, result)

  for axis in [frame.upward, frame.forward, frame.rightward] {
    for stride in [-shaking_stride, shaking_stride] {
      next = @moved_to(Seat { ..@seat, position: @seat.position + axis * stride }) else continue
      if next.is_slacker_than(self) and not contacts.is_buried(next.seat) { return next }
    }
  }

  none
}

// Where a spent chain pins the seat against the bar, the only way out is back round it, which
// presses it no further in.
fn Swing.turned_back(self) -> Swing? {
  claim is_way_out(self, result)

  for angle in [-loosening_turn, loosening_turn] {
    next = @moved_to(@seat.turned_round_bar(angle)) else continue
    if next.is_slacker_than(self) { return next }
  }

  none
}

fn Swing.is_slacker_than(self, other: Swing) -> Bool {
  @least_slack() > other.least_slack() + least_gain
}

// Beyond the bar's end a hook can be drawn onto its axis, where the least move swings its chain far
// round the bar. Only a move straight outward leaves that as it is.
fn Swing.drawn_off_axis(self) -> Swing? {
  claim is_way_out(self, result)

  for side in Side.all {
    outward = frame.from_axis(@seat.hook(side))
    if outward.length() > near_axis { continue }
    for stride in [shaking_stride, shaking_stride / 5.0] {
      position = @seat.position + outward.normalize_or_zero() * stride
      if @moved_to(Seat { ..@seat, position }) is some(next) { return next }
    }
  }

  none
}

// The limits can push the seat toward the same refused move at every step, harder than a hand can
// pull. So that move is tried a little way round the bar, to each side.
fn Swing.sidestepped(self, refused: Seat) -> Swing? {
  claim is_way_out(self, result)

  for angle in [-loosening_turn, loosening_turn] {
    next = @moved_to(refused.turned_round_bar(angle)) else continue
    if not contacts.is_buried(next.seat) { return next }
  }

  none
}

// Failing that, the limits are left out, and the seat goes a few steps' worth as the hand pulls it.
fn Swing.pulled_free(self, take pulled: Seat) -> Swing? {
  claim is_way_out(self, result)

  pulled.coast(4.0 * step_seconds)
  next = try @moved_to(pulled)
  if contacts.is_buried(next.seat) { none } else { next }
}
