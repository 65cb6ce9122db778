import ./playground { Playground, play }
import ./swing { wraps }

// The counts after each press, from a new swing and with six seconds after each.
fn counts_after(presses: [Stunt]) -> List<(Int, Int)> {
  var playground = Playground(), counts = List<(Int, Int)>()
  for stunt in presses {
    playground.perform(stunt)
    playground.advance(6.0)
    counts.push(wraps(playground.swing))
  }

  counts
}

fn times(count: Int, stunt: Stunt) -> List<Stunt> { List.filled(count, stunt) }

test "Hurl back takes three wraps off one by one, and then wraps the other way" {
  counts = counts_after(times(3, :hurl) + times(4, :hurl_back))
  expect counts[2..] == [(3, 3), (2, 2), (1, 1), (0, 0), (-1, -1)]
}

test "Hurl takes off one of three backward wraps" {
  expect counts_after(times(3, :hurl_back) + [:hurl])[2..] == [(-3, -3), (-2, -2)]
}

test "a lopsided swing goes over whole, either way" {
  expect counts_after([:hurl_crooked, :hurl_back, :hurl]) == [(1, 0), (0, -1), (1, 0)]
  expect counts_after([:hurl_crooked, :hurl_crooked, :hurl, :hurl_back])
    == [(1, 0), (2, 0), (3, 1), (2, 0)]
}

test "a weak throw doesn't get a short swing over, whether it's swinging or at rest" {
  set_time_limit(120s)
  var playground = Playground()
  for _ in 0..4 { play(edit playground, :hurl, 5.3) }
  playground.advance(each(0.0, 90.0))
  play(edit playground, :toss, 5.3)
  expect wraps(playground.swing) == (4, 4)
}

test "Hurl crooked gets the left chain over on a wrapped swing" {
  expect counts_after(times(3, :hurl_crooked))[2] is (3, 0) | (3, 1)
  expect counts_after(times(4, :hurl_back) + [:hurl_crooked])[4] is (-3, -4) | (-3, -3)
}

test "the chains run out at five wraps, and Hurl back gives all of their length back" {
  set_time_limit(120s)
  var playground = Playground()
  for count in [1, 2, 3, 4, 5, 5] {
    play(edit playground, :hurl, 5.3)
    expect wraps(playground.swing) == (count, count)
  }

  for count in [4, 3, 2, 1, 0] {
    play(edit playground, :hurl_back, 5.3)
    expect wraps(playground.swing) == (count, count)
  }

  playground.advance(60.0)
  expect playground.swing.chains.centimeters(:left).hanging == 180
  expect playground.swing.chains.centimeters(:right).hanging == 180
}
