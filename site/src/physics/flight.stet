// One throw, from when the seat is let go until it's next taken hold of.
import ../rules/counts { Counts }
import ../rules/dares { Dare, Feats, is_judged }
import ../rules/report { Release, Report }
import ./frame
import ./swing { Swing }

pub type Flight {
  pub readonly release: Release,
  pub readonly report: Report,
  pub readonly earned: Feats = Feats(),
  pub readonly has_ended: Bool = false,
}
  // A throw that was helped, or let go with a hook above the bar, never earns anything.
  claim if @release.is_helped or not @release.is_down {
    every dare: Dare { @earned.best(dare) is none }
  }

// The swing is as it was left by the hand.
pub fn Flight.new(swing: Swing, is_helped: Bool, is_by_twist_grip: Bool = false) -> Flight {
  claim result.is_released_from(swing) and result.release.is_helped == is_helped

  Flight {
    release: Release {
      counts: swing.counts(),
      is_helped,
      is_down: swing.chains.is_below_bar(),
      is_near_ground: swing.seat.position.y < 1.0,
      is_by_twist_grip,
    },
    report: Report {
      speed: rounded(swing.seat.velocity.length() * 10.0),
      highest: height_of(swing),
      changes: Counts { left: 0, right: 0 },
      fastest_spin: spin_of(swing),
    },
  }
}

// Takes in the swing as it is after a step.
pub fn Flight.follow(edit self, swing: Swing) {
  claim if old @has_ended { identical(self, old self) } else { @has_followed(old self, swing) }

  if @has_ended { return }
  (from, to) = (@release.counts, swing.counts())
  @report.changes = Counts { left: to.left - from.left, right: to.right - from.right }
  @report.highest = max(@report.highest, height_of(swing))
  @report.fastest_spin = max(@report.fastest_spin, spin_of(swing))
  if swing.chains.is_below_bar() { @earned.judge(@release, @report) }
}

pub fn Flight.end(edit self) { @has_ended = true }

// Whether the report's changes are just what the counts have done since the release.
pub spec fn Flight.is_up_to_date(self, swing: Swing) -> Bool {
  @release.counts.left + @report.changes.left == swing.chains.left.turns
    and @release.counts.right + @report.changes.right == swing.chains.right.turns
}

// A throw starts with nothing to its name, whatever was done before it.
pub spec fn Flight.is_released_from(self, swing: Swing) -> Bool {
  not @has_ended
    and @is_up_to_date(swing)
    and @report.changes == Counts { left: 0, right: 0 }
    and @report.highest == height_of(swing)
    and @report.fastest_spin == spin_of(swing)
    and @release.is_down == swing.chains.is_below_bar()
    and every dare: Dare { @earned.best(dare) is none }
}

// It's judged by its report whenever both hooks are below the bar, and at no other time.
pub spec fn Flight.has_followed(self, was: Flight, swing: Swing) -> Bool {
  is_reported = @is_up_to_date(swing)
    and @report.speed == was.report.speed
    and @report.highest == max(was.report.highest, height_of(swing))
    and @report.fastest_spin == max(was.report.fastest_spin, spin_of(swing))
  is_credited = if swing.chains.is_below_bar() {
    every dare: Dare { is_judged(dare, was.earned, @earned, @release, @report) }
  } else {
    identical(@earned, was.earned)
  }

  not @has_ended and @release == was.release and is_reported and is_credited
}

// Whether nothing has changed, except that the throw may have ended.
pub spec fn is_same_throw(before: Flight?, after: Flight?) -> Bool {
  was = before else return after is none
  after is some(now) and identical(now, Flight { ..was, has_ended: now.has_ended })
}

fn height_of(swing: Swing) -> Int { rounded((swing.seat.position.y - frame.bar_height) * 100.0) }

fn spin_of(swing: Swing) -> Int { rounded(swing.rpm()) }

fn rounded(figure: F64) -> Int { figure.round().to_int() else panic("a figure isn't finite") }
