// The swing's motion, a small step at a time.
import ../rules/chains { Chains, Side, to_meters }
import ../rules/report { Counts }
import ../rules/winding
import ./contacts
import ./frame { Vector, across, limited }
import ./rigging { Ends, Rigging, loop_limit, twist_route }
import ./seat { Limit, Seat, hook_rise }

pub const step_seconds = 1.0 / 480.0
pub const gravity = 9.8

// These keep a step's coasting shorter than the bar is thick, and its turn far below half a turn.
pub const top_speed = 16.0
const top_spin = 45.0

// A chain gives by no more than this, in meters.
const most_stretch = 0.01
const reeling_stride = 0.005
const reeling_tries = 40

// In radians. Turning back round the bar by this much frees nearly 2 mm of chain.
const loosening_turn = 0.03

// A hook that's nearer the bar's axis than this, in meters, can't be loosened by a sideways shake.
const near_axis = 0.02

// The share of its speed that the seat loses each second, and more for each meter that it flies.
const drag = 0.09
const air_drag = 0.017

// Links knock against the bar as they're wound on, which takes this share for each radian.
const wrapping_drag = 0.03

// The share of its spin that the seat loses each second. It loses more for each meter that it
// flies, or the beat of a big swing would pump the least wobble into a wild one.
const spin_drag = 0.1
const wobble_drag = 0.6
const rocking_drag = 5.0

// The torque that works a stalled twist loose, which is about twice the braid's own, and the energy
// below which the seat has stalled. A quarter of this torque isn't always enough.
const untwisting_torque = 0.2
const stalled_energy = 0.2

// How fast the seat struck the end of a chain, or something solid, in meters a second.
pub data Impacts { jerk: F64 = 0.0, knock: F64 = 0.0 }

pub fn Impacts.or_harder(self, other: Impacts) -> Impacts {
  Impacts { jerk: max(@jerk, other.jerk), knock: max(@knock, other.knock) }
}

pub data Swing { seat: Seat = Seat {}, chains: Chains = Chains {} }

pub fn Swing.counts(self) -> Counts {
  Counts { left: @chains.left.turns, right: @chains.right.turns }
}

fn Swing.ends(self) -> Ends { Ends(@chains, @seat) }

pub fn Swing.rigging(self) -> Rigging { @ends().rigging() }

// How much of a chain is loose, in meters.
pub fn Swing.slack(self, side: Side) -> F64 { @rigging().slack(@chains, @seat.hook(side), side) }

pub fn Swing.least_slack(self) -> F64 { min(@slack(:left), @slack(:right)) }

fn Swing.is_within_reach(self) -> Bool {
  @slack(:left) >= -most_stretch and @slack(:right) >= -most_stretch
}

fn Swing.is_clear_of_bar(self) -> Bool {
  frame.is_outside_bar(@seat.hook(:left)) and frame.is_outside_bar(@seat.hook(:right))
}

pub fn Swing.is_possible(self) -> Bool {
  @is_within_reach() and @is_clear_of_bar() and @chains.can_be_freed()
}

// How far from the bar the seat hangs, on the shorter of its chains.
pub fn Swing.reach(self) -> F64 {
  to_meters(min(@chains.lengths(:left).hanging, @chains.lengths(:right).hanging)) + hook_rise
}

// The reach that it will have when it's next straight above the bar, going forward if the direction
// is 1 and back if it's -1.
pub fn Swing.reach_over_bar(self, direction: Int) -> F64 {
  half_turns =
    max((2 * @chains.left.turns + direction).abs(), (2 * @chains.right.turns + direction).abs())
  lengths = chains.share_out(half_turns * winding.half_turn, @chains.twist.angle())
  to_meters(lengths.hanging) + hook_rise
}

// About how far out from under the bar the seat has the energy to swing.
pub fn Swing.sweep(self) -> F64 {
  reach = @reach()
  peak = @seat.position.y + @seat.velocity.length_squared() / (2.0 * gravity)
  rise = max(peak - (frame.bar_height - reach), 0.0)
  min((2.0 * reach * rise).sqrt(), reach)
}

// How fast the chains are twisting, in radians a second.
pub fn Swing.twist_speed(self) -> F64 { @seat.spin().dot(@rigging().spine) }

// Either the seat hasn't moved, or the counts have followed it.
pub spec fn is_counted(before: Swing, after: Swing) -> Bool {
  is_unmoved(before, after) or has_followed(before, after)
}

pub spec fn is_unmoved(before: Swing, after: Swing) -> Bool {
  after.chains == before.chains
    and identical(after.seat.position, before.seat.position)
    and identical(after.seat.rotation, before.seat.rotation)
}

spec fn has_followed(before: Swing, after: Swing) -> Bool {
  has_followed_twist(before, after) and every side: Side { has_followed_hook(before, after, side) }
}

spec fn has_followed_twist(before: Swing, after: Swing) -> Bool {
  (from, to) = (before.chains.twist, after.chains.twist)
  route = twist_route(before.ends(), after.ends())
  to.place == after.rigging().twist_place()
    and to.turns == from.turns + winding.crossings(from.place, route)
}

spec fn has_followed_hook(before: Swing, after: Swing, side: Side) -> Bool {
  (from, to) = (before.chains.winding(side), after.chains.winding(side))
  hook = after.seat.hook(side)
  misses = from.turns == 0 and before.leans_past_end(side, hook)
  to.place == frame.place_of(hook)
    and to.turns == from.turns + (if misses { 0 } else { winding.crossing(from.place, to.place) })
}

// No loop slips off the free end, and none is put on from out there.
pub spec fn keeps_its_loops(before: Swing, after: Swing) -> Bool {
  every side: Side {
    (was, now) = (before.chains.winding(side).turns, after.chains.winding(side).turns)
    (from, to) = (frame.spot_of(before.seat.hook(side)), frame.spot_of(after.seat.hook(side)))
    was == 0 or now == was or not winding.is_low_pass(from, to)
  }
}

pub fn Swing.step(edit self, is_held: Bool = false) -> Impacts {
  claim is_counted(old self, self)
  claim keeps_its_loops(old self, self)
  claim if (old self).is_possible() { @is_possible() }

  if not is_held { @work_twist_loose() }
  pulled = copy @seat
  impacts = @feel_forces()
  var seat = copy @seat
  seat.coast(step_seconds)
  if @moved_to(seat) is some(next) {
    self = next
    return impacts
  }

  // The chains have run out or a hook has hit the bar, so the seat is snagged where it was.
  @seat.stop()
  if @loosened(is_held) is some(next) {
    self = next
  } else if is_held and @wrenched(seat, pulled) is some(next) {
    self = next
  }

  impacts
}

// The limits can push a snagged seat toward the same refused move at every step, harder than a hand
// can pull. So the hand tries that move a little way round the bar, and then just its own pull.
fn Swing.wrenched(self, refused: Seat, take pulled: Seat) -> Swing? {
  claim if result is some(next) { next.is_possible() }
  claim if result is some(next) { has_followed(self, next) and keeps_its_loops(self, next) }

  pulled.coast(4.0 * step_seconds)
  aside = [-loosening_turn, loosening_turn].map(angle => refused.turned_round_bar(angle))
  for seat in aside + [pulled] {
    next = @moved_to(seat) else continue
    if not contacts.is_buried(next.seat) { return next }
  }

  none
}

// The swing after a small shake that gives its tighter chain more slack, if there is one.
fn Swing.loosened(self, is_held: Bool) -> Swing? {
  claim if result is some(next) { next.is_possible() }
  claim if result is some(next) { has_followed(self, next) and keeps_its_loops(self, next) }

  for axis in [frame.upward, frame.forward, frame.rightward] {
    for stride in [-reeling_stride, reeling_stride] {
      next = @moved_to(Seat { ..@seat, position: @seat.position + axis * stride }) else continue
      if next.least_slack() > @least_slack() + stride.abs() / 4.0
          and not contacts.is_buried(next.seat) {
        return next
      }
    }
  }

  // Where a spent chain pins the seat against the bar, the only way out is back round it, which
  // presses it no further in. It can spring out hard enough to go over, so it takes a hand.
  if not is_held { return none }
  for angle in [-loosening_turn, loosening_turn] {
    next = @moved_to(@seat.turned_round_bar(angle)) else continue
    if next.least_slack() > @least_slack() + reeling_stride / 4.0 { return next }
  }

  // Beyond the bar's end a hook can be drawn onto its axis, where the least move swings its chain
  // far round the bar. Only a move straight outward leaves that as it is.
  for side in Side.all {
    outward = frame.from_axis(@seat.hook(side))
    if outward.length() > near_axis { continue }
    for stride in [reeling_stride, reeling_stride / 5.0] {
      position = @seat.position + outward.normalize_or_zero() * stride
      if @moved_to(Seat { ..@seat, position }) is some(next) { return next }
    }
  }

  none
}

// When one chain is two wraps shorter, the seat hangs on end from it. Its hooks then come nearly
// into line with the braid once in each turn, and its weight alone can't lift it out of that dip.
// So the slack chain springs back, if the seat has too little speed to carry it through.
fn Swing.work_twist_loose(edit self) {
  claim is_unmoved(old self, self)

  is_on_one_chain = (@chains.left.turns.abs() - @chains.right.turns.abs()).abs() >= 2
  if @chains.twist.turns == 0 or not is_on_one_chain { return }
  if @seat.kinetic_energy() > stalled_energy { return }
  torque = F64(@chains.twist.turns).sign() * untwisting_torque
  @seat.angular_momentum -= @rigging().twist_per_turn() * (torque * step_seconds)
}

// Changes the seat's speed and spin, but not yet its place.
fn Swing.feel_forces(edit self) -> Impacts {
  claim is_unmoved(old self, self)

  rigging = @rigging()
  @seat.velocity -= frame.upward * (gravity * step_seconds)
  @slow_down(rigging)

  tethers = Side.all.map(side => rigging.limit(@chains, @seat, side))
    + Side.all.filter_map(side => loop_limit(@chains, @seat, side, step_seconds))
  solids = contacts.limits(@seat)
  impacts = Impacts { jerk: @hardest(tethers), knock: @hardest(solids) }

  // Where the limits can't all be met, the later ones win.
  limits: List<Limit> = [rigging.bunching(@seat)]
  @seat.obey(limits + tethers + solids, step_seconds)
  @seat.velocity = limited(@seat.velocity, top_speed)
  @seat.set_spin(limited(@seat.spin(), top_spin))
  impacts
}

fn Swing.hardest(self, limits: [Limit]) -> F64 {
  limits.map(limit => @seat.impact(limit, step_seconds)).max() else 0.0
}

// The swing with its seat in a new place, or none if that's impossible, as when the chains can't
// reach. The solver takes each limit to be flat for the length of a step, which is false where a
// hook darts past the end of the bar. So a seat that has gone too far is reeled in, if nothing's in
// its way.
fn Swing.moved_to(self, take seat: Seat) -> Swing? {
  claim if result is some(next) { next.is_possible() }
  claim if result is some(next) { has_followed(self, next) and keeps_its_loops(self, next) }

  for _ in 0..reeling_tries {
    var next = Swing { seat, chains: @chains }
    next.count_turns(self)
    if next.is_within_reach() {
      return if next.is_possible() and not @slips_a_loop(seat) { next } else { none }
    }

    seat.position -= next.rigging().spine * reeling_stride
    if contacts.is_buried(seat) { return none }
  }

  none
}

// Whether a move to here would take a wrapped chain round the free end.
fn Swing.slips_a_loop(self, seat: Seat) -> Bool {
  Side.all.any(side => {
    (from, to) = (frame.spot_of(@seat.hook(side)), frame.spot_of(seat.hook(side)))
    @chains.winding(side).turns != 0 and winding.is_low_pass(from, to)
  })
}

// Whether a chain is clear of the bar's free end as its hook moves here. One that has crossed the
// other doesn't head for its hook, but goes in to the braid and follows that.
fn Swing.leans_past_end(self, side: Side, hook: Vector) -> Bool {
  // No chain gets round the end while its hook is still alongside the bar.
  claim if frame.is_alongside_bar(hook) { not result }

  if @chains.twist.turns == 0 { return frame.leans_past_end(side, hook) }
  ends = @ends()
  (meeting, _) = ends.rigging().braid_shares(frame.radians(@chains.twist.angle()))
  in_braid = ends.top + ends.drop * max(meeting, frame.catching_share(ends.top + ends.drop))
  hook.x > frame.bar_end and frame.leans_past_end(side, in_braid)
}

fn Swing.count_turns(edit self, from: Swing) {
  for side in Side.all {
    hook = @seat.hook(side)
    @chains.follow(side, frame.place_of(hook), from.leans_past_end(side, hook))
  }

  @chains.twist.follow_route(twist_route(from.ends(), @ends()))
}

// The spin at which the seat would keep the same face toward the bar.
pub fn Swing.orbit_spin(self, rigging: Rigging) -> Vector {
  arm = @seat.position - rigging.top
  arm.cross(@seat.velocity) / max(arm.length_squared(), 0.04)
}

fn Swing.slow_down(edit self, rigging: Rigging) {
  (orbit, energy) = (@orbit_spin(rigging), @seat.kinetic_energy())
  is_coiled = Side.all.any(side => @chains.lengths(side).wrapped > 0)
  coil_drag = if is_coiled { wrapping_drag * orbit.x.abs() } else { 0.0 }
  @seat.velocity *= 1.0 - (drag + air_drag * @seat.velocity.length() + coil_drag) * step_seconds

  // The hooks rub when the seat rocks in them, but it twists almost freely. Their torque is all
  // across the spine. On a tipped seat, any that was along it would feed the twist.
  spin = @seat.spin()
  rocking = across(@seat.momentum_from(across(spin - orbit, rigging.spine)), rigging.spine)
  twisting =
    (spin - orbit) * (spin_drag + wobble_drag * across(@seat.velocity, rigging.spine).length())
  @seat.set_spin(spin - twisting * step_seconds)
  @seat.angular_momentum -= rocking * (rocking_drag * step_seconds)

  // Rubbing spins up a seat that darts close past the bar, and its motion has to pay for that.
  if @seat.kinetic_energy() > energy {
    share = (energy / @seat.kinetic_energy()).sqrt()
    @seat.velocity *= share
    @seat.angular_momentum *= share
  }
}
