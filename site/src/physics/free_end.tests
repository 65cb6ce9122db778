// What wrapped chains do when the seat is out beyond the bar's free end.
import random
import vectors { vec3 }
import ../rules/chains { Side }
import ./frame { Vector, bar_height }
import ./helpers { Session, after_presses, expect_full_length, hung_with, run, wraps }
import ./playground { Playground }
import ./rough_play { within }
import ./seat { Seat }
import ./stunts { Stunt }
import ./swing { Swing }

fn session_after(stunt: Stunt) -> Session {
  Session(after_presses([stunt], pace: :paused(6.0)).playground)
}

test "a seat that's raised to the bar's height beyond its end keeps its wraps" {
  set_time_limit(120s)
  (stunt, counts, hanging) = each(
    (Stunt.hurl, (1, 1), [153, 153]),
    (:hurl_back, (-1, -1), [153, 153]),
    (:hurl_crooked, (1, 0), [153, 180]),
  )

  var session = session_after(stunt)
  (below, out, up) = (vec3(0.0, 1.2, 0.0), vec3(1.0, 1.2, 0.0), vec3(1.0, bar_height, 0.0))
  session.slide([below, out, up])
  session.wait(2.0)
  session.slide([out, below])
  session.playground.let_go(none)
  session.wait(30.0)
  expect session.counts == [counts]
  expect Side.all.map(side => session.playground.swing.chains.centimeters(side).hanging) == hanging
}

test "with no wraps, the seat follows the hand all the way up beyond the end" {
  var session = Session(Playground())
  (below, out, up) = (vec3(0.0, 1.2, 0.0), vec3(1.0, 1.2, 0.0), vec3(1.0, bar_height, 0.0))
  session.slide([below, out, up])
  session.wait(2.0)
  expect (session.position() - up).length() < 0.001
  session.slide([out, below])
  expect session.counts == [(0, 0)]
}

test "small circles beyond the end neither add wraps nor take them off" {
  var session = session_after(:hurl)
  session.slide([vec3(1.2, 1.7, 0.0), frame.around_bar(1.2, 0.0, 0.1)])
  for direction in [1.0, 1.0, 1.0, -1.0, -1.0, -1.0] { session.circle(1.2, 0.1, direction) }
  expect session.counts == [(1, 1)]
  expect_full_length(edit session.playground)
  expect wraps(session.playground.swing) == (0, 0)
}

test "a wide circle beyond the end takes both chains over" {
  (direction, counts) = each((1.0, (2, 2)), (-1.0, (0, 0)))
  var session = session_after(:hurl)
  session.slide([frame.around_bar(0.6, 0.0, 0.7)])
  session.circle(0.6, 0.7, direction)
  expect wraps(session.playground.swing) == counts
}

test "a flick up toward the free end doesn't take a wrap off" {
  var session = session_after(:hurl)
  session.slide([vec3(0.0, 1.2, 0.0)])
  session.wait(1.0)
  session.playground.let_go(vec3(4.0, 5.0, 0.0))
  session.wait(8.0)
  expect session.counts == [(1, 1)]
}

// The right hook is 60 cm past the end, and 15 cm nearer the line of the bar than the seat's
// middle.
test "a hook that's 60 cm past the end goes over at 31 cm, and is held back at 29" {
  (radius, counts) = each((0.46, (2, 2)), (0.44, (2, 1)))
  var session = session_after(:hurl)
  session.slide([frame.around_bar(0.68, 0.0, radius)])
  for (from, to) in [(0.0, 2.9), (2.9, 3.25)] {
    session.lead(share => frame.around_bar(0.68, from + (to - from) * share, radius))
  }

  expect wraps(session.playground.swing) == counts
}

test "a seat that's pressed toward a low pass stays where it is, and comes back with the hand" {
  (stunt, count) = each((Stunt.hurl, 1), (:hurl_back, -1))
  z = each(-0.3, 0.3)
  var session = session_after(stunt)
  session.slide([vec3(1.2, 2.0, z), vec3(1.2, 2.65, z), vec3(1.2, 2.65, -z)])
  session.wait(2.0)
  pressed = session.position()
  session.wait(10.0)
  expect (session.position() - pressed).length() < 0.001
  session.slide([vec3(1.2, 2.0, -z)])
  session.wait(0.5)
  expect (session.position() - vec3(1.2, 2.0, -z)).length() < 0.001
  expect session.counts == [(count, count)]
}

// The hand is up to 2.5 m out, which is further than the chains reach, and at most as high as the
// bar.
test "a seat that's held still beyond the end doesn't climb over" (seed: u64) {
  set_time_limit(120s)
  var chance = random.new(seed)
  count = [-2, -1, 1, 2][chance.below(4)]
  goal = vec3(1.75, bar_height - 0.2, 0.0) + within(edit chance, vec3(0.75, 0.2, 0.2))
  var session = Session(Playground(swing: hung_with(count, count)))
  session.slide([Vector { ..goal, y: 1.8 }, goal])
  session.wait(4.0)
  expect session.counts == [(count, count)]
}

// A swing with one wrap, whose seat is level and still. Its hooks are 15 cm above this point.
fn poised_at(position: Vector) -> Swing {
  var swing = hung_with(1, 1)
  swing.seat = Seat { position }
  for side in Side.all {
    hook = swing.seat.hook(side)
    for point in [hook - frame.upward, hook] {
      swing.chains.follow(side, frame.place_of(point), false)
    }
  }

  swing.chains.twist.follow(swing.rigging().twist_place())
  expect wraps(swing) == (1, 1)
  swing
}

// The counts are taken to a hundredth of a millimeter, so only the first is ahead of the axis.
test "a seat whose hooks are straight above the line of the bar doesn't freeze there" {
  var swing = poised_at(vec3(0.9, bar_height - 0.1, each(-6e-6, -2e-6, 0.0, 2e-6)))
  run(edit swing, 0.5)
  expect wraps(swing) == (1, 1) and swing.seat.position.y < bar_height - 0.5
}

// The right hook starts 5 mm higher than it has to be, but would cross 7 mm too low.
test "a seat that dives toward a low pass is turned aside, and not stopped dead" {
  var swing = poised_at(vec3(0.68, bar_height + 0.155, -0.003))
  swing.seat.velocity = vec3(0.0, -8.0, 2.0)
  _ = swing.step()
  expect swing.chains.right.turns == 1 and swing.seat.velocity.y < -7.0
}
