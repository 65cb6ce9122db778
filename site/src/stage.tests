// Each dare is done here with ordinary gestures: by a mouse on a desktop, and by one finger on a
// phone. No key is pressed, and the camera moves as it usually does.
import math { tau }
import test_tabs { BrowserTab, becomes_true, css, wait }
import vectors { vec2 }
import ./helpers { bests, done, news, open_playground, pixel_of, resting_height, shows_seat_at }
import ./picture/camera { Pixel }

with test_tabs

data Player { tab: BrowserTab, has_finger: Bool }

fn Player.new(has_finger: Bool) -> Player {
  Player { tab: open_playground(is_phone: has_finger), has_finger }
}

fn Player.press(self, at: Pixel) {
  if @has_finger { return @tab.finger_down(css(".stage"), at.x, at.y) }
  @tab.point_at(css(".stage"), at.x, at.y)
  @tab.pointer_down()
}

fn Player.move(self, to: Pixel) {
  if @has_finger {
    @tab.finger_move(css(".stage"), to.x, to.y)
  } else {
    @tab.point_at(css(".stage"), to.x, to.y)
  }
}

fn Player.lift(self) {
  if @has_finger { @tab.finger_up() } else { @tab.pointer_up() }
}

// Sweeps from here by this many meters to the right, as the screen shows them, and lets go. A
// test's finger makes eight moves at once, which a Flick takes as faster, so it doesn't go as far.
fn Player.sweep(self, from: Pixel, distance: F64) {
  meter = pixel_of(@tab, 0.0, 0.0, 0.0).y - pixel_of(@tab, 0.0, 1.0, 0.0).y
  pixels = distance * meter * (if @has_finger { 0.63 } else { 1.0 })
  for step in 1..=4 {
    wait(16ms)
    @move(from + vec2(pixels * F64(step) / 4.0, 0.0))
  }

  @lift()
  wait(3s)
}

fn Player.flick(self, distance: F64) {
  seat = pixel_of(@tab, 0.0, resting_height, 0.0)
  @press(seat)
  @sweep(seat, distance)
}

test "So close, Just enough and Lopsided can each be done with one flick" {
  set_time_limit(120s)
  (grip, distance, dares) = each<(Str, F64, List<Text>)>(
    ("Throw", 0.6, ["So close"]),
    ("Throw", 0.7, ["Over", "Just enough"]),
    ("Shove", -1.15, ["Lopsided"]),
  )
  player = Player(each(false, true))
  player.tab.click(grip)
  player.flick(distance)
  expect done(player.tab) == dares
}

// Two wraps lift the seat to 123 cm, and it's caught as it swings through there.
test "the seat can be flicked twice round, caught, and put back" {
  set_time_limit(120s)
  player = Player(each(false, true))
  tab = player.tab
  player.flick(1.2)
  expect done(tab) == ["Over", "Twice round"]
  wait(6s)
  expect becomes_true(20s, () => shows_seat_at(tab, 0.0, 1.23, 0.0))
  seat = pixel_of(tab, 0.0, 1.23, 0.0)
  player.press(seat)
  wait(1s)
  player.sweep(seat, -1.2)
  expect news(tab) == ["Dare done: Backward", "Dare done: Put it back"]
  expect tab.is_visible("4 of 8 done")
}

test "stirring it right up is Dizzy, which is announced once though the spin goes on rising" {
  set_time_limit(120s)
  player = Player(each(false, true))
  tab = player.tab
  tab.click("Twist")
  center = pixel_of(tab, 0.0, 0.75, 0.0)
  player.press(pixel_of(tab, 0.0, resting_height, 0.0))
  for quarter in 0..=44 {
    angle = F64(quarter) * tau / 4.0
    player.move(center + vec2(angle.cos(), angle.sin()) * 150.0)
    wait(100ms)
  }

  wait(2s)
  player.lift()
  expect becomes_true(10s, () => done(tab) == ["Dizzy"])
  expect bests(tab) != ["Best 174 rpm"] and news(tab) == ["Dare done: Dizzy"]
  wait(3s)
  expect bests(tab) == ["Best 174 rpm"] and news(tab) == ["Dare done: Dizzy"]
}
