import test_tabs { BrowserTab, becomes_true, css, wait }
import ./helpers {
  carry_to, catch_resting_seat, crossed_out, flick, open_playground, pixel_of, point_to,
  resting_height, shows_seat_at, unwind, wraps,
}

with test_tabs

// Hanging, wrapped and twisted, for the left chain and then the right.
fn lengths(tab: BrowserTab) -> List<Text> { tab.texts(css(".chain dd")) }

fn twist(tab: BrowserTab) -> Text { tab.texts(css(".spin dd"))[0] }

fn share_of_bar(tab: BrowserTab, part: Str) -> F64 {
  tab.bounding_box(css(".left span.{part}")).width / tab.bounding_box(css(".left .length")).width
}

const full_length: List<Text> = ["180 cm", "0 cm", "0 cm", "180 cm", "0 cm", "0 cm"]

// Drags the seat round the bar, a meter from it, between two angles forward from straight down.
fn drag_round(tab: BrowserTab, from: Int, to: Int) {
  for step in 0..=12 {
    angle = F64(from + (to - from) * step / 12).to_radians()
    point_to(tab, 0.0, 2.55 - angle.cos(), -angle.sin())
    wait(100ms)
  }

  end = F64(to).to_radians()
  carry_to(tab, 0.0, 2.55 - end.cos(), -end.sin())
}

test "at first both chains hang in full" {
  tab = open_playground()
  expect wraps(tab) == ["0 wraps", "0 wraps"] and lengths(tab) == full_length
  expect tab.texts(css(".spin dd")) == ["None", "0 rpm"]
}

// One wrap lies on three quarters of the bar's 36 cm round.
test "a wrap counts only once the seat is over the bar, and carrying it back undoes it" {
  set_time_limit(120s)
  tab = open_playground()
  catch_resting_seat(tab)
  drag_round(tab, 0, -170)
  expect wraps(tab) == ["0 wraps", "0 wraps"]
  drag_round(tab, -170, -360)
  expect wraps(tab) == ["−1 wrap", "−1 wrap"]
  expect lengths(tab) == ["153 cm", "27 cm", "0 cm", "153 cm", "27 cm", "0 cm"]
  expect (share_of_bar(tab, "wrapped") * 180.0).is_near(27.0, 0.5)
  drag_round(tab, -360, 0)
  expect wraps(tab) == ["0 wraps", "0 wraps"] and lengths(tab) == full_length
}

test "a hard flick goes over the bar, and a gentle one doesn't" {
  set_time_limit(120s)
  (speed, expected) = each((20.0, "+1 wrap"), (-16.0, "−1 wrap"), (9.0, "0 wraps"))
  tab = open_playground()
  flick(tab, speed)
  wait(3s)
  expect wraps(tab) == [expected, expected]
}

test "a flick that stops before it lets go isn't a throw" {
  tab = open_playground()
  catch_resting_seat(tab)
  point_to(tab, 0.0, 0.8, -1.0)
  wait(500ms)
  tab.pointer_up()
  wait(3s)
  expect wraps(tab) == ["0 wraps", "0 wraps"]
}

test "a crooked hurl wraps only the left chain, and Unwind gives it all back" {
  set_time_limit(120s)
  tab = open_playground()
  tab.click("Hurl crooked")
  wait(4s)
  expect wraps(tab) == ["+1 wrap", "0 wraps"]
  expect lengths(tab)[1] != "0 cm" and lengths(tab)[4] == "0 cm"
  unwind(tab)
  expect wraps(tab) == ["0 wraps", "0 wraps"] and lengths(tab) == full_length
  expect shows_seat_at(tab, 0.0, resting_height, 0.0)
}

test "the throw buttons work on a wrapped swing" {
  set_time_limit(120s)
  tab = open_playground()
  presses = [
    ("Hurl crooked", "+1 wrap", "0 wraps"),
    ("Hurl back", "0 wraps", "−1 wrap"),
    ("Weak throw", "0 wraps", "−1 wrap"),
    ("Hurl", "+1 wrap", "0 wraps"),
  ]

  for (button, left, right) in presses {
    tab.click(button)
    wait(4s)
    expect wraps(tab) == [left, right]
  }
}

// The first half turn is free, and each after it takes 7 cm. That leaves 159 cm to span the 50 cm
// in to the braid and out again, so the seat is 180 - √(159² - 50²) = 29 cm higher.
test "stirring twists the chains and lifts the seat, which then spins back past straight" {
  set_time_limit(120s)
  tab = open_playground()
  tab.click("Twist")
  (low, high) = (pixel_of(tab, 0.0, resting_height, 0.0), pixel_of(tab, 0.0, 0.833, 0.0))
  tab.point_at(css(".stage"), low.x + 60.0, low.y)
  tab.pointer_down()
  for degrees in 0..=1260 by 60 {
    angle = F64(degrees).to_radians()
    center = low.mix(high, F64(degrees) / 1260.0)
    tab.point_at(css(".stage"), center.x + 60.0 * angle.cos(), center.y + 60.0 * angle.sin())
    wait(100ms)
  }

  wait(3s)
  expect twist(tab) == "3.5 turns clockwise"
  expect lengths(tab) == ["159 cm", "0 cm", "21 cm", "159 cm", "0 cm", "21 cm"]
  expect shows_seat_at(tab, 0.0, 0.833, 0.0)
  expect (share_of_bar(tab, "twisted") * 180.0).is_near(21.0, 0.5)
  tab.pointer_up()
  expect becomes_true(8s, () => twist(tab) == "2.0 turns counterclockwise")
}

// The hand winds at up to 15 radians a second, which is 143 turns a minute.
test "the spin is shown in turns a minute" {
  tab = open_playground()
  tab.click("Wind up")
  wait(1500ms)
  expect tab.texts(css(".spin dd"))[1] is "141 rpm" | "142 rpm" | "143 rpm"
}

test "the Shove grip sends the seat sideways and turns it" {
  tab = open_playground()
  tab.click("Shove")
  catch_resting_seat(tab)
  carry_to(tab, 0.6, 1.0, -0.64)
  expect shows_seat_at(tab, 0.6, 1.0, -0.64) and twist(tab) != "None"
  tab.pointer_up()
  wait(300ms)
  expect crossed_out(tab) == ["No swinging crooked"]
}
