import test_tabs { becomes_true, css, wait }
import ./helpers {
  carry_to, catch_resting_seat, fairness, figures, flick, open_playground, point_to,
}

with test_tabs

test "a button's throw is reported as helped, until Unwind has finished and until Start over" {
  set_time_limit(120s)
  tab = open_playground()
  stage = tab.bounding_box(css(".stage"))
  expect figures(tab) == [] and fairness(tab) == ""
  tab.click("Hurl")
  wait(3s)
  expect figures(tab) == ["10.5 m/s", "182 cm above", "+1", "+1", "2 rpm"]
  expect fairness(tab).starts_with("The swing is helped") and fairness(tab).contains("Unwind")
  expect tab.bounding_box(css(".stage")) == stage
  tab.press("u")
  expect becomes_true(15s, () => tab.count(css(".running")) == 0)
  expect figures(tab) == ["10.5 m/s", "182 cm above", "+1", "+1", "2 rpm"]
  expect fairness(tab).starts_with("That throw was helped")
  tab.press("p")
  expect fairness(tab).starts_with("The swing is helped")
  tab.click("Start over")
  expect figures(tab) == [] and fairness(tab) == ""
}

test "the report tells the left chain's change from the right one's" {
  tab = open_playground()
  tab.click("Hurl crooked")
  wait(3s)
  expect figures(tab)[2..4] == ["+1", "0"]
}

test "the report gives the fastest spin" {
  set_time_limit(120s)
  tab = open_playground()
  tab.click("Wind up")
  wait(9s)
  expect figures(tab)[4] == "143 rpm"
}

test "a report by hand fills in as the seat flies" {
  tab = open_playground()
  flick(tab, -16.0)
  expect figures(tab)[1].ends_with("cm below") and figures(tab)[2..4] == ["0", "0"]
  wait(2s)
  expect figures(tab)[1].ends_with("cm above") and figures(tab)[2..4] == ["−1", "−1"]
  expect fairness(tab) == ""
}

test "the page says why a throw from above the bar earns nothing" {
  tab = open_playground()
  catch_resting_seat(tab)
  carry_to(tab, 0.0, 3.2, -1.2)
  tab.pointer_up()
  expect fairness(tab).contains("both hooks below the bar")
}

test "Unwind taking the seat from the pointer isn't a throw, and nor is lifting the pointer then" {
  tab = open_playground()
  catch_resting_seat(tab)
  point_to(tab, 0.0, 1.0, -1.0)
  wait(300ms)
  tab.press("u")
  wait(300ms)
  tab.pointer_up()
  wait(300ms)
  expect figures(tab) == []
}

test "a phone shows the swing, both counts and the whole report without scrolling" {
  tab = open_playground()
  tab.resize(390, 800)
  wait(200ms)
  tab.press("h")
  wait(2s)
  parts = [".stage", ".left .count", ".right .count", ".report"]
  boxes = parts.map(part => tab.bounding_box(css(part)))
  for i, box in boxes {
    expect box.x >= 0.0
      and box.x + box.width <= 390.0
      and box.y >= 0.0
      and box.y + box.height <= 800.0
    expect not boxes[..i].any(other => other.overlaps(box))
  }

  expect figures(tab).size == 5 and fairness(tab) != ""
  for part in ["html", ".report", ".gauges"] { expect not tab.overflows_horizontally(css(part)) }
}
