// The check that every move of the seat goes through, which also keeps the counts up with it.
part of swing

// A seat that has gone too far is reeled in by this many meters at a time.
const reeling_stride = 0.005
const reeling_tries = 40

// Either the seat hasn't moved, or the counts have followed it.
pub spec fn is_counted(before: Swing, after: Swing) -> Bool {
  is_unmoved(before, after) or has_followed(before, after)
}

pub spec fn is_unmoved(before: Swing, after: Swing) -> Bool {
  after.chains == before.chains
    and identical(after.seat.position, before.seat.position)
    and identical(after.seat.rotation, before.seat.rotation)
}

spec fn has_followed(before: Swing, after: Swing) -> Bool {
  has_followed_twist(before, after) and every side: Side { has_followed_hook(before, after, side) }
}

spec fn has_followed_twist(before: Swing, after: Swing) -> Bool {
  (from, to) = (before.chains.twist, after.chains.twist)
  route = twist_route(before.ends(), after.ends())
  to.place == after.rigging().twist_place()
    and to.turns == from.turns + winding.crossings(from.place, route)
}

spec fn has_followed_hook(before: Swing, after: Swing, side: Side) -> Bool {
  (from, to) = (before.chains.winding(side), after.chains.winding(side))
  hook = after.seat.hook(side)
  misses = from.turns == 0 and before.leans_past_end(side, hook)
  to.place == frame.place_of(hook)
    and to.turns == from.turns + (if misses { 0 } else { winding.crossing(from.place, to.place) })
}

// No loop slips off the free end, and none is put on from out there.
pub spec fn keeps_its_loops(before: Swing, after: Swing) -> Bool {
  every side: Side {
    (was, now) = (before.chains.winding(side).turns, after.chains.winding(side).turns)
    (from, to) = (frame.spot_of(before.seat.hook(side)), frame.spot_of(after.seat.hook(side)))
    was == 0 or now == was or not winding.is_low_pass(from, to)
  }
}

// The swing with its seat in a new place, or none if that's impossible, as when the chains can't
// reach. The solver takes each limit to be flat for the length of a step, which is false where a
// hook darts past the end of the bar. So a seat that has gone too far is reeled in, if nothing's in
// its way.
fn Swing.moved_to(self, take seat: Seat) -> Swing? {
  claim if result is some(next) { next.is_possible() }
  claim if result is some(next) { has_followed(self, next) and keeps_its_loops(self, next) }

  for _ in 0..reeling_tries {
    var next = Swing { seat, chains: @chains }
    next.count_turns(self)
    if next.is_within_reach() {
      return if next.is_possible() and not @slips_a_loop(seat) { next } else { none }
    }

    seat.position -= next.rigging().spine * reeling_stride
    if contacts.is_buried(seat) { return none }
  }

  none
}

// Whether a move to here would take a wrapped chain round the free end.
fn Swing.slips_a_loop(self, seat: Seat) -> Bool {
  Side.all.any(side => {
    (from, to) = (frame.spot_of(@seat.hook(side)), frame.spot_of(seat.hook(side)))
    @chains.winding(side).turns != 0 and winding.is_low_pass(from, to)
  })
}

// Whether a chain is clear of the bar's free end as its hook moves here. One that has crossed the
// other doesn't head for its hook, but goes in to the braid and follows that.
fn Swing.leans_past_end(self, side: Side, hook: Vector) -> Bool {
  // No chain gets round the end while its hook is still alongside the bar.
  claim if frame.is_alongside_bar(hook) { not result }

  if @chains.twist.turns == 0 { return frame.leans_past_end(side, hook) }
  ends = @ends()
  (meeting, _) = ends.rigging().braid_shares(frame.radians(@chains.twist.angle()))
  in_braid = ends.top + ends.drop * max(meeting, frame.catching_share(ends.top + ends.drop))
  hook.x > frame.bar_end and frame.leans_past_end(side, in_braid)
}

fn Swing.count_turns(edit self, from: Swing) {
  for side in Side.all {
    hook = @seat.hook(side)
    @chains.follow(side, frame.place_of(hook), from.leans_past_end(side, hook))
  }

  @chains.twist.follow_route(twist_route(from.ends(), @ends()))
}
