import test_tabs { BrowserTab, becomes_true, css, wait }
import ./helpers {
  carry_to, catch_resting_seat, clean_sign, counts, crossed_out, done, fairness, figures, forget_in,
  hanging, news, only_backward, open_playground, open_still, reload, says_unsaved, shows_seat_at,
  sign, snap, throw, unwind,
}
import ./kept { kept_text }

with test_tabs

// Two wraps lift the seat to 123 cm. It hangs under the coils, which have crept 9.6 cm toward the
// tower, and leave the bar 5.7 cm behind its axis.
test "two wraps and the sign come back after each reload, and the wraps can be put back" {
  set_time_limit(120s)
  tab = open_still()
  throw(tab, 13.5)
  wait(6s)
  left = sign(tab)
  expect left.has("No throwing it over the bar") and figures(tab) != []
  for _ in 0..2 {
    reload(tab)
    wait(1s)
    expect counts(tab) == ["+2", "+2"] and hanging(tab) == ["117 cm", "117 cm"]
    expect tab.texts(css(".wrapped dd")) == ["63 cm", "63 cm"]
    expect shows_seat_at(tab, -0.096, 1.23, 0.057)
    expect tab.color_at(css(".swing"), 130.0, 140.0).a == 255
    expect sign(tab) == left and figures(tab) == [] and fairness(tab) == ""
  }

  snap(tab, -14.0, x: -0.096, y: 1.23, z: 0.057)
  wait(4s)
  expect figures(tab)[0] == "14.0 m/s" and figures(tab)[2..4] == ["−2", "−2"]
  expect counts(tab) == ["0", "0"]
  expect news(tab) == ["Dare done: Backward", "Dare done: Put it back"]
}

test "one wrapped chain comes back in a new tab, and Unwind gives all of its length back" {
  set_time_limit(120s)
  first = open_still()
  catch_resting_seat(first)
  first.key_down("shift")
  carry_to(first, -0.5, 0.62, 0.0)
  first.key_up("shift")
  first.pointer_up()
  snap(first, 11.0, x: -0.5, y: 0.62)
  wait(6s)
  first.close()
  tab = open_still()
  expect counts(tab) == ["+1", "0"] and hanging(tab) == ["153 cm", "180 cm"]
  expect not crossed_out(tab).has("Do not unwind it yourself")
  unwind(tab)
  expect hanging(tab) == ["180 cm", "180 cm"] and crossed_out(tab).has("Do not unwind it yourself")
}

test "Unwind frees a swing that was hurled from seven wraps apart and then reloaded" {
  set_time_limit(180s)
  tab = open_still(swing: kept_text(2, -5, `"over","out_of_reach"`))
  tab.click("Hurl")
  wait(10s)
  reload(tab)
  expect counts(tab) == ["+4", "−4"] and fairness(tab).starts_with("The swing is helped")
  unwind(tab, within: 60s)
  expect counts(tab) == ["0", "0"] and hanging(tab) == ["180 cm", "180 cm"] and fairness(tab) == ""
}

test "a swing that's nine wraps apart comes back, and one that's ten apart opens as a new one" {
  nine = open_playground(swing: kept_text(5, -4, `"over","out_of_reach"`))
  expect counts(nine) == ["+5", "−4"] and hanging(nine) == ["12 cm", "45 cm"]
  ten = open_playground(swing: kept_text(5, -5, `"over","out_of_reach"`))
  expect counts(ten) == ["0", "0"] and hanging(ten) == ["180 cm", "180 cm"]
  expect sign(ten) == clean_sign
}

test "forgetting the dares leaves the swing and the sign, and Start over's new swing is kept" {
  set_time_limit(120s)
  tab = open_still()
  throw(tab, -11.0)
  expect done(tab) == ["Backward"]
  forget_in(tab)
  reload(tab)
  expect counts(tab) == ["−1", "−1"] and crossed_out(tab).has("No throwing it over the bar")
  expect done(tab) == []
  tab.click("Start over")
  reload(tab)
  expect counts(tab) == ["0", "0"] and sign(tab) == clean_sign
}

test "a kept swing that's nonsense or has 40 wraps gives a new one, and costs no dare" {
  set_time_limit(120s)
  first = open_still()
  throw(first, 11.0)
  sound = first.stored(:local, "swing") else panic("it wasn't kept")
  first.close()
  forty = sound.replace(`"left":1,"right":1`, `"left":40,"right":40`)
  expect forty != sound
  tab = open_still(swing: each<Text>("\{oops", forty))
  expect counts(tab) == ["0", "0"] and sign(tab) == clean_sign and done(tab) == ["Over"]
  throw(tab, -11.0)
  reload(tab)
  expect counts(tab) == ["−1", "−1"] and done(tab) == ["Over", "Backward"]
}

// A browser has room for 5,242,880 characters in all.
test "a damaged swing that fills the browser's storage gives way to the dares" {
  set_time_limit(120s)
  tab = open_still(swing: "?".repeat(5_242_870))
  throw(tab, 11.0)
  reload(tab)
  expect counts(tab) == ["+1", "+1"] and done(tab) == ["Over"]
}

// Fills the storage under another page's key, and returns what it put there.
fn fill_until(tab: BrowserTab, free: Int) -> Text {
  used = tab.stored_keys(:local).sum(key => key.size + (tab.stored(:local, key)?.size else 0))
  filler = "?".repeat(5_242_880 - used - "other".size - free)
  tab.store(:local, "other", filler)
  filler
}

test "a dare is saved when there's room for it or for the swing, but not for both" {
  set_time_limit(120s)
  tab = open_still()
  filler = fill_until(tab, each(60, 100, 115, 140, 160, 180))
  always(() => not says_unsaved(tab), () => throw(tab, 11.0))
  reload(tab)
  expect done(tab) == ["Over"] and tab.stored(:local, "other") == filler
}

test "a swing that was kept before the storage filled up gives way to a dare" {
  set_time_limit(120s)
  tab = open_still()
  tab.click("Hurl")
  wait(3s)
  unwind(tab)
  _ = fill_until(tab, 0)
  throw(tab, 11.0)
  reload(tab)
  expect done(tab) == ["Over"]
}

test "a dare that couldn't be saved gets any room that's freed, before the swing does" {
  set_time_limit(120s)
  tab = open_still()
  _ = fill_until(tab, 0)
  throw(tab, 11.0)
  expect says_unsaved(tab)
  tab.store(:local, "other", none)
  _ = fill_until(tab, 160)
  tab.click(each("Push", "Start over"))
  reload(tab)
  expect done(tab) == ["Over"]
}

// Over needs 49 characters if it's the first dare, and 11 if it isn't. The swing is another tab's,
// sound or not, and the room is on each side of where the answer changes.
test "the dares are saved just when they'd fit alone, and the swing goes only if it has to" {
  set_time_limit(120s)
  (earlier, needed) = each<(Text?, Int)>((none, 49), (only_backward, 11))
  swing = each<Text>("?", kept_text(2, 2, `"over"`))
  taken = "swing".size + swing.size
  free = each([needed - taken - 1, max(needed - taken, 0), needed - 1, needed].filter(n => n >= 0))
  tab = open_still()
  tab.store(:local, "dares", earlier)
  snap(tab, 11.0)
  tab.store(:local, "swing", swing)
  filler = fill_until(tab, free)
  wait(2s)
  would_fit = free + taken >= needed
  expect says_unsaved(tab) == not would_fit and tab.stored(:local, "other") == filler
  expect (tab.stored(:local, "swing") == swing) == (free >= needed or not would_fit)
  reload(tab)
  expect done(tab).has("Over") == would_fit and done(tab).has("Backward") == (earlier is not none)
}

test "dares from before swings were kept are still there" {
  tab = open_playground(dares: `{"edition":2,"feats":{"bests":[["over",0],["dizzy",174]]}}`)
  expect done(tab) == ["Over", "Dizzy"] and counts(tab) == ["0", "0"]
}

test "a reload in mid-throw keeps the counts of that moment, and the throw earns no more" {
  set_time_limit(120s)
  tab = open_still()
  snap(tab, 13.5)
  expect becomes_true(2s, () => counts(tab) == ["+1", "+1"])
  (left, earned) = (sign(tab), done(tab))
  reload(tab)
  wait(3s)
  expect counts(tab) == ["+1", "+1"] and sign(tab) == left and done(tab) == earned
}

test "a reload ends a stunt and takes out its twist, but the swing is still helped" {
  set_time_limit(120s)
  tab = open_still()
  tab.click("Wind up")
  wait(2s)
  expect hanging(tab) != ["180 cm", "180 cm"] and tab.count(css(".running")) == 1
  reload(tab)
  expect hanging(tab) == ["180 cm", "180 cm"] and tab.count(css(".running")) == 0
  expect crossed_out(tab) == ["No twisting the chains"]
  expect fairness(tab).starts_with("The swing is helped")
  throw(tab, 11.0)
  expect counts(tab) == ["+1", "+1"] and done(tab) == []
  unwind(tab)
  reload(tab)
  expect fairness(tab) == ""
}

// These were left with one chain just over, and with the wraps taken off a twisted swing.
test "the monitor doesn't notice how the swing has come back until it's played with" {
  (wraps, rule) = each((1, "Especially not just one chain"), (0, "Do not unwind it yourself"))
  tab = open_still(swing: kept_text(wraps, 0, `"over"`))
  wait(1s)
  expect sign(tab) == ["No throwing it over the bar", "“Who did that?”"]
  tab.click("Push")
  wait(200ms)
  expect crossed_out(tab).has(rule)
}

test "the page plays on if the swing can't be saved, and keeps it once it can" {
  set_time_limit(120s)
  tab = open_still()
  tab.set_storage_full(true)
  tab.click("Hurl")
  wait(3s)
  expect counts(tab) == ["+1", "+1"] and tab.stored(:local, "swing") is none
  tab.click("Hurl")
  tab.set_storage_full(false)
  wait(4s)
  reload(tab)
  expect counts(tab) == ["+2", "+2"]
}

test "each open tab keeps its own swing, and a new one opens with the last that was played with" {
  set_time_limit(180s)
  (first, second) = (open_still(), open_still())
  throw(first, 11.0)
  expect counts(second) == ["0", "0"] and sign(second) == clean_sign
  throw(second, -11.0)
  expect counts(first) == ["+1", "+1"]

  // None of this is playing with the swing.
  first.press("3")
  first.press("left")
  first.click("Sound")
  first.hide()
  first.show()
  wait(200ms)
  first.close()
  third = open_still()
  expect counts(third) == ["−1", "−1"] and done(third) == ["Over", "Backward"]
}

// When Start over is pressed, both tabs have no wraps and a clean sign.
test "a seat that flies on doesn't overwrite a tab that's played with later, until it's played again" {
  set_time_limit(180s)
  (first, second) = (open_still(), open_still())
  snap(first, 11.0)
  second.click("Start over")
  wait(3s)
  reload(second)
  expect counts(first) == ["+1", "+1"]
    and counts(second) == ["0", "0"]
    and sign(second) == clean_sign
  first.click("Push")
  reload(second)
  expect counts(second) == ["+1", "+1"]
}

test "of two seats in the air, the later throw's is kept, though the other goes over last" {
  set_time_limit(180s)
  (first, second) = (open_still(), open_still())
  snap(first, 13.5)
  snap(second, -11.0)
  first.hide()
  wait(3s)
  first.show()
  wait(3s)
  expect counts(first) == ["+2", "+2"]
  reload(first)
  expect counts(first) == ["−1", "−1"]
}

test "catching the seat is playing with it, and opening a tab isn't" {
  set_time_limit(180s)
  (first, second) = (open_still(), open_still())
  snap(first, 11.0)
  third = open_still()
  wait(2s)
  reload(third)
  expect counts(third) == ["+1", "+1"]
  catch_resting_seat(second)
  reload(third)
  expect counts(third) == ["0", "0"]
}
