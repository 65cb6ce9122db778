import test_tabs { BrowserTab, css, wait }
import ./helpers {
  carry_to, catch_resting_seat, counts, crossed_out, figures, hanging, open_playground, open_still,
  pixel_of, point_to, resting_height, shows_seat_at, unwind,
}

with test_tabs

// Catches the seat and holds it out in front, 1.5 m up.
fn hold_seat_up(tab: BrowserTab) {
  catch_resting_seat(tab)
  carry_to(tab, 0.0, 1.5, -1.0)
  expect shows_seat_at(tab, 0.0, 1.5, -1.0)
}

test "the example in README.md runs as it's shown" {
  set_time_limit(180s)
  tab = open_playground()
  tab.click("Hurl")
  wait(3s)
  expect figures(tab)[..4] == ["10.5 m/s", "182 cm above", "+1", "+1"]
  expect crossed_out(tab).size == 3
  wait(1m)
  expect hanging(tab) == ["153 cm", "153 cm"]
  unwind(tab)
  expect hanging(tab) == ["180 cm", "180 cm"]
  expect crossed_out(tab).size == 4 and crossed_out(tab).has("Do not unwind it yourself")
}

test "the seat hangs in a park, with a blue sky above and sand below" {
  tab = open_playground()
  sky = tab.color_at(css(".park"), 640.0, 4.0)
  sand = tab.color_at(css(".park"), 640.0, 660.0)
  expect sky.b > sky.r and sand.r > sand.b
  expect shows_seat_at(tab, 0.0, resting_height, 0.0)
}

test "the seat follows the pointer, and falls when it's let go" {
  tab = open_playground()
  hold_seat_up(tab)
  expect not shows_seat_at(tab, 0.0, resting_height, 0.0)
  tab.pointer_up()
  wait(400ms)
  expect not shows_seat_at(tab, 0.0, 1.5, -1.0)
}

test "with Shift, the seat slides along the bar" {
  tab = open_playground()
  catch_resting_seat(tab)
  tab.key_down("shift")
  carry_to(tab, -0.9, 0.9, 0.0)
  expect shows_seat_at(tab, -0.9, 0.9, 0.0)
}

test "a stunt's key takes the seat out of the pointer's hand" {
  tab = open_playground()
  hold_seat_up(tab)
  tab.press("u")
  point_to(tab, 0.0, 1.6, -1.0)
  wait(5s)
  expect shows_seat_at(tab, 0.0, resting_height, 0.0)
  tab.pointer_up()
  wait(300ms)
  expect shows_seat_at(tab, 0.0, resting_height, 0.0)
}

test "a second finger doesn't steal the seat, and a touch that's interrupted drops it" {
  tab = open_still()
  (start, lifted) = (pixel_of(tab, 0.0, resting_height, 0.0), pixel_of(tab, 0.0, 1.5, -1.0))
  tab.finger_down(css(".stage"), start.x, start.y)
  tab.finger_move(css(".stage"), lifted.x, lifted.y)
  tab.finger_down(css(".stage"), lifted.x + 10.0, lifted.y, finger: 2)
  tab.finger_move(css(".stage"), 300.0, 300.0, finger: 2)
  tab.finger_up(finger: 2)
  wait(600ms)
  expect shows_seat_at(tab, 0.0, 1.5, -1.0)
  tab.cancel_touch()
  wait(400ms)
  expect not shows_seat_at(tab, 0.0, 1.5, -1.0) and tab.count(css(".holding")) == 0
}

test "dragging the background turns the view, and leaves the seat alone" {
  tab = open_still()
  roof = pixel_of(tab, -2.75, 3.2, 0.0)
  before = tab.color_at(css(".park"), roof.x, roof.y)
  tab.point_at(css(".stage"), 700.0, 120.0)
  tab.pointer_down()
  tab.point_at(css(".stage"), 900.0, 120.0)
  tab.pointer_up()
  wait(200ms)
  expect before.r < 100 and tab.color_at(css(".park"), roof.x, roof.y).r > 150
  expect shows_seat_at(tab, 0.0, resting_height, 0.0)
}

test "the arrow keys turn the view and turn it back, even while a button has the focus" {
  tab = open_playground()
  tab.set_reduced_motion(true)
  if each(false, true) { tab.focus("Push") }
  wait(200ms)
  roof = pixel_of(tab, -2.75, 3.2, 0.0)
  for (key, shows_roof) in [("left", false), ("right", true)] {
    tab.press(key)
    wait(200ms)
    expect (tab.color_at(css(".park"), roof.x, roof.y).r < 100) == shows_roof
  }
}

test "the plus and minus keys zoom in and out" {
  (key, zoom) = each(("+", 1.25), ("-", 0.75))
  tab = open_playground()
  for _ in 0..3 { tab.press(key) }
  wait(200ms)
  expect shows_seat_at(tab, 0.0, resting_height, 0.0, zoom: zoom)
  expect not shows_seat_at(tab, 0.0, resting_height, 0.0)
}

test "the camera backs off for a throw, unless motion is to be reduced" {
  is_reduced = each(false, true)
  tab = open_playground()
  tab.set_reduced_motion(is_reduced)
  wait(200ms)
  expect tab.bounding_box(css(".park")).width.is_near(if is_reduced { 1280.0 } else { 1792.0 }, 1.0)
  tab.press("h")
  wait(1400ms)
  expect tab.bounding_box(css(".park")).width < 1300.0
}

test "the number keys choose a grip" {
  tab = open_playground()
  tab.press("3")
  expect tab.attribute("Twist", "aria-pressed") == "true"
  expect tab.attribute("Throw", "aria-pressed") == "false"
  expect tab.has_text(css(".advice"), "circles")
}

test "the invitation to grab the seat goes once it has been grabbed" {
  tab = open_playground()
  seat = pixel_of(tab, 0.0, resting_height, 0.0)
  expect tab.color_at(css(".swing"), seat.x - 30.0, seat.y + 98.0).a == 255
  catch_resting_seat(tab)
  wait(200ms)
  expect tab.color_at(css(".swing"), seat.x - 30.0, seat.y + 98.0).a == 0
}

test "the page fits a phone, and the seat can be played there" {
  tab = open_playground()
  tab.resize(360, 740)
  wait(200ms)
  expect not tab.overflows_horizontally(css("html"))
  expect tab.bounding_box("Unwind").y < 700.0
  hold_seat_up(tab)
}

test "the close-up of the bar shows only while a chain is wrapped" {
  tab = open_playground()
  expect tab.color_at(css(".swing"), 130.0, 140.0).a == 0
  tab.press("h")
  wait(2s)
  expect tab.color_at(css(".swing"), 130.0, 140.0).a == 255
}

test "on a phone the close-up is down in a corner, and the bar shows right up to the tower" {
  tab = open_playground()
  tab.resize(390, 800)
  tab.set_reduced_motion(true)
  wait(200ms)
  on_bar = [-2.0, -1.5, -1.0].map(x => pixel_of(tab, x, 2.55, 0.0))
  before = on_bar.map(pixel => tab.color_at(css(".swing"), pixel.x, pixel.y))
  expect before.all(color => color.b > color.r) and tab.color_at(css(".swing"), 340.0, 380.0).a == 0
  tab.press("h")
  wait(2s)
  expect on_bar.map(pixel => tab.color_at(css(".swing"), pixel.x, pixel.y)) == before
  expect tab.color_at(css(".swing"), 340.0, 380.0).a == 255
}

test "the sound can be turned off and on" {
  tab = open_playground()
  tab.click("Sound")
  expect tab.attribute("Sound", "aria-pressed") == "false"
  tab.click("Sound")
  expect tab.attribute("Sound", "aria-pressed") == "true"
}

test "leaving the window drops the seat" {
  tab = open_playground()
  hold_seat_up(tab)
  tab.hide()
  tab.show()
  wait(400ms)
  expect tab.count(css(".holding")) == 0
}

test "a key that's held down doesn't keep restarting its stunt" {
  tab = open_playground()
  tab.key_down("h")
  for _ in 0..8 {
    wait(250ms)
    tab.key_repeat("h")
  }

  expect counts(tab) == ["+1", "+1"]
}

test "clicking and typing at random breaks nothing" {
  set_time_limit(180s)
  open_playground().run_random_steps(25)
}

// The colors that are painted down a short upright line, from this point of the playground.
fn colors_below(tab: BrowserTab, x: F64, y: F64) -> List<(Int, Int, Int)> {
  top = pixel_of(tab, x, y, 0.0)
  List.filled_by(12, i => {
    color = tab.color_at(css(".swing"), top.x, top.y + F64(i) * 2.0)
    (color.r, color.g, color.b)
  })
}

test "the left chain is gold and the right one is silver, as their gauges are" {
  tab = open_playground()
  expect colors_below(tab, -0.25, 1.6).has((255, 194, 51))
  expect colors_below(tab, 0.25, 1.6).has((242, 247, 251))
}
