// The dares, and which of them a throw has done.
import json { Json }
import ./report { Release, Report }

pub table Dare | title: Str    | hint: Str {
  over         | "Over"        | "Flick it forward, hard, so that both counts go up."
  backward     | "Backward"    | "Flick it the other way, so that both counts go down."
  twice_round  | "Twice round" | "Two wraps on each chain in one throw. Try 14 m/s."
  lopsided     | "Lopsided"    | "Change just one count. With Shove, flick it hard to the left."
  put_back     | "Put it back" | "From two or more wraps on each chain to 0 and 0, in one throw."
  so_close     | "So close"    | "From a low start, rise 100 cm above the bar, and don’t go over."
  just_enough  | "Just enough" | "From a low start, take both over at under 10.0 m/s."
  dizzy        | "Dizzy"       | "With Twist, wind it right up and let go, to spin at 160 rpm."
}

pub Dare is Json

pub fn Dare.is_met_by(self, release: Release, report: Report) -> Bool {
  // A throw that changed no count can't pass for one that did, nor a level one for a lopsided one.
  spec changes = report.changes
  claim if result and changes.left == 0 and changes.right == 0 { self is :so_close | :dizzy }
  claim if result and changes.left == changes.right { self != :lopsided }

  // A best can't be had by starting high up, or on a swing that wraps have shortened.
  claim if result and self is :so_close | :just_enough {
    release.is_near_ground and release.counts.left == 0 and release.counts.right == 0
  }

  (from, left, right) = (release.counts, report.changes.left, report.changes.right)
  match self {
    :over => left > 0 and right > 0
    :backward => left < 0 and right < 0
    :twice_round => min(left, right) >= 2 or max(left, right) <= -2
    :lopsided => (left == 0) != (right == 0)
    :put_back =>
      min(from.left.abs(), from.right.abs()) >= 2 and left == -from.left and right == -from.right
    :so_close => release.is_low_start() and report.highest >= 100 and left == 0 and right == 0
    :just_enough => release.is_low_start() and report.speed < 100 and left != 0 and right != 0
    :dizzy => release.is_by_twist_grip and report.fastest_spin >= 160
  }
}

// The report's figure that a dare's best goes by. It's always 0 for a dare that has no best.
pub fn Dare.figure(self, report: Report) -> Int {
  match self {
    :so_close => report.highest
    :just_enough => report.speed
    :dizzy => report.fastest_spin
    else => 0
  }
}

// The dares that have been done, each with its best figure.
pub type Feats { bests: Map<Dare, Int> = Map() }
  // Nothing takes a dare out of these, or makes its best worse.
  claim every method { keeps(old self, self) }

pub Feats is Json

pub fn Feats.new() -> Feats {
  claim every dare: Dare { result.best(dare) is none }

  Feats {}
}

// It's none if the dare hasn't been done.
pub fn Feats.best(self, dare: Dare) -> Int? { @bests.get(dare) }

pub fn Feats.done(self) -> List<Dare> { Dare.all.filter(dare => @best(dare) is not none) }

// Whether `after` has every dare that `before` has, and as high, as gentle and as fast.
pub spec fn keeps(before: Feats, after: Feats) -> Bool {
  every dare: Dare {
    if before.best(dare) is some(figure) { after.has_matched(dare, figure) }
  }
}

pub spec fn Feats.has_matched(self, dare: Dare, figure: Int) -> Bool {
  @best(dare) is some(best) and (if dare == :just_enough { best <= figure } else { best >= figure })
}

fn Feats.is_beaten_by(self, dare: Dare, figure: Int) -> Bool {
  best = @best(dare) else return true
  if dare == :just_enough { figure < best } else { figure > best }
}

// The dares that `other` has done and these haven't, or that it has done better.
pub fn Feats.beaten_by(self, other: Feats) -> List<Dare> {
  claim every dare: Dare {
    result.has(dare) == (other.best(dare) is some(figure) and not @has_matched(dare, figure))
  }

  Dare.all.filter(dare => other.best(dare) is some(figure) and @is_beaten_by(dare, figure))
}

pub fn Feats.merge(edit self, other: Feats) {
  claim keeps(other, self) and is_drawn_from(self, old self, other)

  for dare in Dare.all {
    if other.best(dare) is some(figure) and @is_beaten_by(dare, figure) { @bests[dare] = figure }
  }
}

// Whether each dare and best comes from one of these two, so that none is made up.
pub spec fn is_drawn_from(feats: Feats, first: Feats, second: Feats) -> Bool {
  every dare: Dare {
    feats.best(dare) == first.best(dare) or feats.best(dare) == second.best(dare)
  }
}

// Adds whatever a throw has done so far.
pub fn Feats.judge(edit self, release: Release, report: Report) {
  claim every dare: Dare { is_judged(dare, old self, self, release, report) }

  if not release.can_earn() { return }
  for at, dare in Dare.all {
    invariant every other: Dare {
      if Int(other) < at {
        is_judged(other, old self, self, release, report)
      } else {
        @best(other) == (old self).best(other)
      }
    }

    figure = dare.figure(report)
    if dare.is_met_by(release, report) and @is_beaten_by(dare, figure) { @bests[dare] = figure }
  }
}

// A fair throw that met a dare has it, and any other dare is as it was.
pub spec fn is_judged(
  dare: Dare,
  before: Feats,
  after: Feats,
  release: Release,
  report: Report,
) -> Bool {
  is_earned = release.is_down and not release.is_helped and dare.is_met_by(release, report)
  if is_earned and not before.has_matched(dare, dare.figure(report)) {
    after.best(dare) == dare.figure(report)
  } else {
    after.best(dare) == before.best(dare)
  }
}
