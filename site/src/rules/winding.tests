// A place on a circle round the axis, by its angle from straight down.
pub fn place_at(degrees: Int) -> Place {
  radians = F64(degrees).to_radians()
  Place.of(radians.sin(), -radians.cos())
}

// Goes round the axis a degree at a time, through each of these angles.
fn wound_through(stops: [Int], is_past_end: Bool = false) -> Winding {
  var winding = Winding(), degrees = 0
  for stop in stops {
    while degrees != stop {
      degrees += (stop - degrees).clamp(-1, 1)
      winding.follow(place_at(degrees), is_past_end: is_past_end)
    }
  }

  winding
}

expect wound_through([179, 0]).turns == 0
expect wound_through([181]).turns == 1
expect wound_through([-181]).turns == -1
expect wound_through([181, 179, 181, 179, 0]).turns == 0
expect wound_through([1080]).turns == 3
expect wound_through([1080, -360]).turns == -1
expect wound_through([400]).angle() == 400_000

test "a chain that goes round the end of the bar isn't wrapped" {
  expect wound_through([720], is_past_end: true).turns == 0
}

test "a wrapped chain can't slip off the end, but does unwind there" {
  var winding = wound_through([500])
  winding.follow(place_at(550), is_past_end: true)
  expect winding.turns == 2
  winding.follow(place_at(500), is_past_end: true)
  expect winding.turns == 1
}

test "a line through the axis itself doesn't pass over it" {
  expect crossing(Place { ahead: 5, above: 5 }, Place { ahead: -5, above: -5 }) == 0
}

test "a route can go the long way round, where a single move would take the short one" {
  var winding = Winding()
  winding.follow_route([place_at(100), place_at(200)])
  expect winding.angle() == 200_000
  winding.follow(place_at(0))
  expect winding.angle() == 360_000
}

test "the angle is the sum of the moves, whatever their sizes" (moves: List<i8>) {
  var winding = Winding(), degrees = 0
  for move in moves {
    degrees += move
    winding.follow(place_at(degrees))
    expect (winding.angle() - degrees * 1000).abs() <= 1
  }
}

// A spot by its distances in centimeters.
fn spot(ahead: F64, above: F64, past_end: F64) -> Spot {
  Spot.of(Place.of(ahead / 100.0, above / 100.0), past_end / 100.0)
}

test "a hook that's 60 cm past the end has to cross at least 30 cm above the axis" {
  ahead = each(1.0, -1.0)
  expect is_low_pass(spot(ahead, 29.999, 60.0), spot(-ahead, 29.999, 60.0))
  expect not is_low_pass(spot(ahead, 30.0, 60.0), spot(-ahead, 30.0, 60.0))
}

test "a pass is judged where it crosses, and not where it starts or ends" {
  expect is_low_pass(spot(1.0, 28.0, 60.0), spot(-3.0, 35.0, 60.0))
  expect not is_low_pass(spot(3.0, 28.0, 60.0), spot(-1.0, 35.0, 60.0))
  expect is_low_pass(spot(3.0, 30.0, 55.0), spot(-1.0, 30.0, 62.0))
  expect not is_low_pass(spot(1.0, 30.0, 55.0), spot(-3.0, 30.0, 62.0))
}
