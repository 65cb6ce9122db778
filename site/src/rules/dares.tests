import ./counts { Counts }

// A throw by hand from the bottom, which has done nothing yet.
pub data Thrown {
  from: (Int, Int) = (0, 0),
  changes: (Int, Int) = (0, 0),
  speed: Int = 120,
  highest: Int = 0,
  spin: Int = 0,
  is_helped: Bool = false,
  is_down: Bool = true,
  is_near_ground: Bool = true,
  is_by_twist_grip: Bool = false,
}

pub fn feats_of(throws: [Thrown]) -> Feats {
  var feats = Feats()
  for thrown in throws {
    release = Release {
      counts: Counts { left: thrown.from.0, right: thrown.from.1 },
      is_helped: thrown.is_helped,
      is_down: thrown.is_down,
      is_near_ground: thrown.is_near_ground,
      is_by_twist_grip: thrown.is_by_twist_grip,
    }

    changes = Counts { left: thrown.changes.0, right: thrown.changes.1 }
    feats.judge(release, Report {
      speed: thrown.speed,
      highest: thrown.highest,
      changes,
      fastest_spin: thrown.spin,
    })
  }

  feats
}

fn earned(thrown: Thrown) -> List<Dare> { feats_of([thrown]).done() }

expect earned(Thrown {}) == []
expect earned(Thrown { changes: (2, 1) }) == [:over]
expect earned(Thrown { changes: (-1, -2) }) == [:backward]
expect earned(Thrown { changes: (3, 2) }) == [:over, :twice_round]
expect earned(Thrown { changes: (-2, -2) }) == [:backward, :twice_round]
expect earned(Thrown { changes: (2, -2) }) == []
expect earned(Thrown { changes: (0, -2) }) == [:lopsided]
expect earned(Thrown { changes: (1, 0), speed: 90, highest: 150 }) == [:lopsided]

expect earned(Thrown { from: (-2, -3), changes: (2, 3) }) == [:over, :twice_round, :put_back]
expect earned(Thrown { from: (2, -2), changes: (-2, 2) }) == [:put_back]
expect earned(Thrown { from: (2, 1), changes: (-2, -1) }) == [:backward]
expect earned(Thrown { from: (2, 3), changes: (-2, -2) }) == [:backward, :twice_round]

expect earned(Thrown { highest: 100 }) == [:so_close]
expect earned(Thrown { highest: 99 }) == []
expect earned(Thrown { highest: 100, from: (0, 1) }) == []
expect earned(Thrown { highest: 100, is_near_ground: false }) == []

expect earned(Thrown { changes: (-1, -1), speed: 99 }) == [:backward, :just_enough]
expect earned(Thrown { changes: (1, 1), speed: 100 }) == [:over]
expect earned(Thrown { changes: (1, 1), speed: 99, from: (1, 0) }) == [:over]
expect earned(Thrown { changes: (1, 1), speed: 99, is_near_ground: false }) == [:over]

expect earned(Thrown { spin: 160, is_by_twist_grip: true }) == [:dizzy]
expect earned(Thrown { spin: 159, is_by_twist_grip: true }) == []
expect earned(Thrown { spin: 200 }) == []

expect earned(Thrown { changes: (1, 1), is_helped: true }) == []
expect earned(Thrown { changes: (1, 1), is_down: false }) == []

test "the bests are the highest, the gentlest and the fastest of the throws that did the dare" {
  feats = feats_of(
    [120, 140, 130].map(highest => Thrown { highest, speed: 80, spin: 300 })
      + [96, 94, 98].map(speed => Thrown { speed, changes: (1, 1), highest: 186 })
      + [165, 174, 170].map(spin => Thrown { spin, is_by_twist_grip: true })
  )
  expect [feats.best(:so_close), feats.best(:just_enough), feats.best(:dizzy)] == [140, 94, 174]
}
