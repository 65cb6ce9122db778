// Seats that once snagged for good. One that Unwind can free hasn't frozen.
import ./helpers { expect_full_length, wait }
import ./rough_play { after_far_play, after_rough_play, after_twisted_hauling }

test "a seat that snags against the bar shakes itself loose, without a hand" {
  var playground = after_rough_play(each(1502, 1911, 3108, 3701, 5211, 1570, 3883, 4487))
  wait(edit playground, 3.0, keeps_remainder: true)
  expect playground.swing.least_slack() > -0.003
}

// These depend on just how the buttons throw, so look for new ones when that changes.
test "rough play that wedges the seat without the chains' bunching or a shake can be unwound" {
  var playground = after_rough_play(each(9588, 1911, 3108, 3701, 3766))
  expect_full_length(edit playground)
}

test "a hook that's been drawn onto the bar's axis, beyond its end, doesn't freeze the seat" {
  var playground = after_twisted_hauling(each(9178, 18789))
  expect_full_length(edit playground)
}

// In the first two, the left hook is straight above the line of the bar, and the bar pushes the
// seat toward a pass that the right chain is too short for.
test "a seat that the bar and its chains push into a refused step doesn't freeze there" {
  set_time_limit(120s)
  var playground = after_far_play(each(21436, 16320, 601))
  expect_full_length(edit playground)
}
