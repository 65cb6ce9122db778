import test_tabs { css, wait }
import ./helpers { bests, done, figures, news, open_playground, open_still, snap, throw_afresh }

with test_tabs

test "all eight dares are listed, and none is done at first" {
  tab = open_playground()
  expect tab.texts(css(".dares b")) == [
    "Over", "Backward", "Twice round", "Lopsided", "Put it back", "So close", "Just enough",
    "Dizzy",
  ]
  expect tab.texts(css(".dares li"))[0].contains("both counts go up")
  expect tab.is_visible("0 of 8 done") and done(tab) == [] and bests(tab) == []
}

test "a weak throw earns nothing, and a near miss earns So close once it has come down" {
  set_time_limit(120s)
  tab = open_still()
  throw_afresh(tab, 6.0)
  expect figures(tab)[..4] == ["6.0 m/s", "38 cm below", "0", "0"] and done(tab) == []
  tab.click("Start over")
  snap(tab, 9.0)
  wait(900ms)
  expect figures(tab)[..4] == ["9.0 m/s", "132 cm above", "0", "0"] and done(tab) == []
  wait(2s)
  expect done(tab) == ["So close"] and bests(tab) == ["Best 132 cm"]
  expect news(tab) == ["Dare done: So close"] and tab.is_visible("1 of 8 done")
}

test "only a gentler throw is a new best for Just enough, and only that is announced" {
  set_time_limit(120s)
  tab = open_still()
  stage = tab.bounding_box(css(".stage"))
  throw_afresh(tab, 9.6)
  expect done(tab) == ["Over", "Just enough"] and bests(tab) == ["Best 9.6 m/s"]
  expect news(tab) == ["Dare done: Over", "Dare done: Just enough"]
  expect tab.bounding_box(css(".stage")) == stage
  expect not tab.bounding_box(css(".news")).overlaps(stage)
  throw_afresh(tab, 9.8)
  expect figures(tab)[0] == "9.8 m/s" and bests(tab) == ["Best 9.6 m/s"] and news(tab) == []
  throw_afresh(tab, 9.4)
  expect bests(tab) == ["Best 9.4 m/s"] and news(tab) == ["New best: Just enough"]
}

test "a button's throw earns nothing, nor one by hand until Unwind has finished" {
  set_time_limit(120s)
  tab = open_still()
  tab.press("u")
  snap(tab, 11.0)
  wait(3s)
  expect figures(tab)[2..4] == ["+1", "+1"] and done(tab) == []
  tab.click("Hurl")
  wait(3s)
  expect figures(tab)[2..4] == ["+1", "+1"] and done(tab) == []
  tab.click("Unwind")
  wait(10s)
  snap(tab, 11.0)
  wait(3s)
  expect done(tab) == ["Over"]
}
