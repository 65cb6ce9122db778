import test_tabs { becomes_true, wait }
import ./helpers {
  carry_to, crossed_out, hanging, open_playground, point_to, resting_height, shows_seat_at, wraps,
}

with test_tabs

test "a weak throw crosses out two rules, and doing it again crosses out no more" {
  set_time_limit(120s)
  tab = open_playground()
  expect tab.is_visible("0 of 9 broken") and tab.is_visible("Nobody’s watching. Go on.")
  for _ in 0..2 {
    tab.press("t")
    wait(3s)
    expect crossed_out(tab) == ["No going higher than the bar", "No slack chains or crashing"]
    expect tab.is_visible("2 of 9 broken") and tab.is_visible("“I heard that.”")
  }
}

test "starting over in the middle of a stunt gives a fresh swing and a clean sign" {
  tab = open_playground()
  tab.click("Hurl")
  wait(2s)
  expect wraps(tab) == ["+1 wrap", "+1 wrap"]
  tab.click("Hurl")
  tab.click("Start over")
  wait(1500ms)
  expect wraps(tab) == ["0 wraps", "0 wraps"] and tab.is_visible("0 of 9 broken")
  expect shows_seat_at(tab, 0.0, resting_height, 0.0)
}

// One wrap lifts the seat to 87 cm, and it's caught as it swings through there.
test "sliding a wrapped seat out past the bar's end and up doesn't count as unwinding it" {
  set_time_limit(120s)
  tab = open_playground()
  tab.click("Hurl")
  wait(8s)
  expect becomes_true(20s, () => shows_seat_at(tab, 0.0, 0.87, 0.0))
  point_to(tab, 0.0, 0.87, 0.0)
  tab.pointer_down()
  tab.key_down("shift")
  for (x, y) in [(1.0, 1.5), (1.0, 2.55), (1.0, 1.5), (0.0, 0.87)] {
    carry_to(tab, x, y, 0.0)
    expect wraps(tab) == ["+1 wrap", "+1 wrap"]
  }

  expect hanging(tab) == ["153 cm", "153 cm"]
  expect not crossed_out(tab).has("Do not unwind it yourself")
}
