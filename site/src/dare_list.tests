import test_tabs { BrowserTab, css, wait }
import ./app { open_playground, pixel_of }
import ./last_throw { figures }

with test_tabs

pub fn done(tab: BrowserTab) -> List<Text> { tab.texts(css(".done b")) }

pub fn bests(tab: BrowserTab) -> List<Text> { tab.texts(css(".best")) }

pub fn news(tab: BrowserTab) -> List<Text> { tab.texts(css("[aria-live] > span")) }

// Throws the seat level from here, at this speed. The flick is one jump of the pointer, so that the
// seat leaves from just where it hangs. A Flick takes a jump after 30 ms at half its speed, and
// past 7 m/s the pointer has to gain twice as much speed as the seat does.
pub fn snap(tab: BrowserTab, speed: F64, x: F64 = 0.0, y: F64 = 0.543, z: F64 = 0.0) {
  pointer_speed = speed.sign() * max(speed.abs(), 2.0 * speed.abs() - 7.0)
  start = pixel_of(tab, x, y, z)
  end = start + (pixel_of(tab, x, y, z - pointer_speed * 0.001) - start) * 60.0
  tab.point_at(css(".stage"), start.x - 0.01, start.y)
  tab.pointer_down()
  tab.point_at(css(".stage"), start.x, start.y)
  wait(30ms)
  tab.point_at(css(".stage"), end.x, end.y)
  tab.pointer_up()
}

// With less motion the camera stays put, so a flick's speed doesn't depend on when it's made.
pub fn open_still() -> BrowserTab {
  tab = open_playground()
  tab.set_reduced_motion(true)
  wait(200ms)
  tab
}

pub fn throw_afresh(tab: BrowserTab, speed: F64) {
  tab.click("Start over")
  snap(tab, speed)
  wait(3s)
}

test "all eight dares are listed, and none is done at first" {
  tab = open_playground()
  expect tab.texts(css(".dares b")) == [
    "Over", "Backward", "Twice round", "Lopsided", "Put it back", "So close", "Just enough",
    "Dizzy",
  ]
  expect tab.texts(css(".dares li"))[0].contains("both counts go up")
  expect tab.is_visible("0 of 8 done") and done(tab) == [] and bests(tab) == []
}

test "a weak throw earns nothing, and a near miss earns So close once it has come down" {
  set_time_limit(120s)
  tab = open_still()
  throw_afresh(tab, 6.0)
  expect figures(tab)[..4] == ["6.0 m/s", "38 cm below", "0", "0"] and done(tab) == []
  tab.click("Start over")
  snap(tab, 9.0)
  wait(900ms)
  expect figures(tab)[..4] == ["9.0 m/s", "132 cm above", "0", "0"] and done(tab) == []
  wait(2s)
  expect done(tab) == ["So close"] and bests(tab) == ["Best 132 cm"]
  expect news(tab) == ["Dare done: So close"] and tab.is_visible("1 of 8 done")
}

test "only a gentler throw is a new best for Just enough, and only that is announced" {
  set_time_limit(120s)
  tab = open_still()
  stage = tab.bounding_box(css(".stage"))
  throw_afresh(tab, 9.6)
  expect done(tab) == ["Over", "Just enough"] and bests(tab) == ["Best 9.6 m/s"]
  expect news(tab) == ["Dare done: Over", "Dare done: Just enough"]
  expect tab.bounding_box(css(".stage")) == stage
  expect not tab.bounding_box(css(".news")).overlaps(stage)
  throw_afresh(tab, 9.8)
  expect figures(tab)[0] == "9.8 m/s" and bests(tab) == ["Best 9.6 m/s"] and news(tab) == []
  throw_afresh(tab, 9.4)
  expect bests(tab) == ["Best 9.4 m/s"] and news(tab) == ["New best: Just enough"]
}

test "a button's throw earns nothing, nor one by hand until Unwind has finished" {
  set_time_limit(120s)
  tab = open_still()
  tab.press("u")
  snap(tab, 11.0)
  wait(3s)
  expect figures(tab)[2..4] == ["+1", "+1"] and done(tab) == []
  tab.click("Hurl")
  wait(3s)
  expect figures(tab)[2..4] == ["+1", "+1"] and done(tab) == []
  tab.click("Unwind")
  wait(10s)
  snap(tab, 11.0)
  wait(3s)
  expect done(tab) == ["Over"]
}
