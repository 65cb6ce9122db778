// What a swing does when it's left alone for minutes.
import ../rules/chains { Side }
import ./playground { Playground }
import ./stunts { Stunt }
import ./swing { wraps }

// A new swing after these presses, which are six seconds apart.
fn after_presses(presses: [Stunt]) -> Playground {
  var playground = Playground()
  for stunt in presses {
    playground.perform(stunt)
    playground.advance(6.0)
  }

  playground
}

test "a twist runs out of a swing that's two wraps lopsided" {
  set_time_limit(120s)
  (hurls_back, counts, hanging) = each((0, (2, 0), [117, 180]), (2, (0, -2), [180, 117]))
  presses = List.filled(2, Stunt.hurl_crooked) + List.filled(hurls_back, Stunt.hurl_back)
  var playground = after_presses(presses + [:wind_up])
  playground.advance(114.0)
  expect wraps(playground.swing) == counts
  for side in Side.all {
    lengths = playground.swing.chains.centimeters(side)
    expect lengths.twisted == 0 and (lengths.hanging - hanging[Int(side)]).abs() <= 1
  }
}
