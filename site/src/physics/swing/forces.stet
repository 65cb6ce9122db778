// What changes the seat's speed and spin: gravity, drag, the chains and whatever it strikes.
part of swing

// The share of its speed that the seat loses each second, and more for each meter that it flies.
const drag = 0.09
const air_drag = 0.017

// Links knock against the bar as they're wound on, which takes this share for each radian.
const wrapping_drag = 0.03

// The share of its spin that the seat loses each second. It loses more for each meter that it
// flies, or the beat of a big swing would pump the least wobble into a wild one.
const spin_drag = 0.1
const wobble_drag = 0.6
const rocking_drag = 5.0

// The torque that pushes a stalled twist on, which is about twice the braid's own, and the energy
// below which the seat has stalled. A quarter of this torque isn't always enough.
const untwisting_torque = 0.2
const stalled_energy = 0.2

// When one chain is two wraps shorter, the seat hangs on end from it. Its hooks then come nearly
// into line with the braid once in each turn, and its weight alone can't lift it out of that dip.
// So the slack chain springs back, if the seat has too little speed to carry it through.
fn Swing.push_stalled_twist(edit self) {
  claim is_unmoved(old self, self)

  is_on_one_chain = (@chains.left.turns.abs() - @chains.right.turns.abs()).abs() >= 2
  if @chains.twist.turns == 0 or not is_on_one_chain { return }
  if @seat.kinetic_energy() > stalled_energy { return }
  torque = F64(@chains.twist.turns).sign() * untwisting_torque
  @seat.angular_momentum -= @rigging().twist_per_turn() * (torque * step_seconds)
}

// Changes the seat's speed and spin, but not yet its place.
fn Swing.feel_forces(edit self) -> Impacts {
  claim is_unmoved(old self, self)

  rigging = @rigging()
  @seat.velocity -= frame.upward * (gravity * step_seconds)
  @slow_down(rigging)

  tethers = Side.all.map(side => rigging.limit(@chains, @seat, side))
    + Side.all.filter_map(side => barred_pass_limit(@chains, @seat, side, step_seconds))
  solids = contacts.limits(@seat)
  impacts = Impacts { jerk: @hardest(tethers), knock: @hardest(solids) }

  // Where the limits can't all be met, the later ones win.
  limits: List<Limit> = [rigging.bunching(@seat)]
  @seat.obey(limits + tethers + solids, step_seconds)
  @seat.velocity = limited(@seat.velocity, top_speed)
  @seat.set_spin(limited(@seat.spin(), top_spin))
  impacts
}

fn Swing.hardest(self, limits: [Limit]) -> F64 {
  limits.map(limit => @seat.impact(limit, step_seconds)).max() else 0.0
}

fn Swing.slow_down(edit self, rigging: Rigging) {
  (orbit, energy) = (@orbit_spin(rigging), @seat.kinetic_energy())
  is_coiled = Side.all.any(side => @chains.lengths(side).wrapped > 0)
  coil_drag = if is_coiled { wrapping_drag * orbit.x.abs() } else { 0.0 }
  @seat.velocity *= 1.0 - (drag + air_drag * @seat.velocity.length() + coil_drag) * step_seconds

  // The hooks rub when the seat rocks in them, but it twists almost freely. Their torque is all
  // across the spine. On a tipped seat, any that was along it would feed the twist.
  spin = @seat.spin()
  rocking = across(@seat.momentum_from(across(spin - orbit, rigging.spine)), rigging.spine)
  twisting =
    (spin - orbit) * (spin_drag + wobble_drag * across(@seat.velocity, rigging.spine).length())
  @seat.set_spin(spin - twisting * step_seconds)
  @seat.angular_momentum -= rocking * (rocking_drag * step_seconds)

  // Rubbing spins up a seat that darts close past the bar, and its motion has to pay for that.
  if @seat.kinetic_energy() > energy {
    share = (energy / @seat.kinetic_energy()).sqrt()
    @seat.velocity *= share
    @seat.angular_momentum *= share
  }
}
