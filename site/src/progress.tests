import test_tabs { becomes_true, wait }
import ./helpers {
  bests, crossed_out, done, figures, forget_in, news, only_backward, open_still, reload,
  says_unsaved, snap, throw_afresh, wraps,
}

with test_tabs

test "two tabs keep each other's dares through a reload, until they're forgotten" {
  set_time_limit(120s)
  (first, second) = (open_still(), open_still())
  throw_afresh(first, 11.0)
  throw_afresh(second, -11.0)
  expect news(first) == ["Dare done: Over"] and news(second) == ["Dare done: Backward"]
  last_sign = crossed_out(second)
  for tab in [first, second] {
    expect done(tab) == ["Over", "Backward"]
    reload(tab)
    expect done(tab) == ["Over", "Backward"] and tab.is_visible("2 of 8 done")
    expect wraps(tab) == ["−1 wrap", "−1 wrap"] and crossed_out(tab) == last_sign
    expect figures(tab) == [] and news(tab) == []
  }

  forget_in(first, answer: "Keep them")
  expect done(first) == ["Over", "Backward"]
  forget_in(first)
  wait(200ms)
  for tab in [first, second] {
    expect tab.is_visible("0 of 8 done")
    reload(tab)
    expect tab.is_visible("0 of 8 done")
  }
}

test "throws that fly in two tabs at once both count, and the better best is kept" {
  set_time_limit(120s)
  (first, second) = (open_still(), open_still())
  snap(first, 9.4)
  snap(second, -9.6)
  wait(3s)
  reload(second)
  for tab in [first, second] {
    expect done(tab) == ["Over", "Backward", "Just enough"] and bests(tab) == ["Best 9.4 m/s"]
  }
}

test "a throw that earns nothing saves nothing" {
  tab = open_still()
  throw_afresh(tab, 6.0)
  expect tab.stored(:local, "dares") is none
}

test "a dare that another tab's save overwrites is put back" {
  tab = open_still()
  throw_afresh(tab, 11.0)
  tab.store(:local, "dares", only_backward)
  wait(200ms)
  reload(tab)
  expect done(tab) == ["Over", "Backward"]
}

test "a save from before the dares were forgotten doesn't bring them back" {
  tab = open_still()
  forget_in(tab)
  tab.store(:local, "dares", only_backward)
  wait(200ms)
  expect done(tab) == []
  reload(tab)
  expect done(tab) == []
}

test "a dare that another tab has done unheard is kept, and isn't news here" {
  tab = open_still()
  snap(tab, -9.6)
  tab.store(:local, "dares", only_backward, is_heard: false)
  wait(3s)
  expect done(tab) == ["Backward", "Just enough"] and news(tab) == ["Dare done: Just enough"]
}

// It has gone round once by then, and has Twice round still to come.
test "a throw from before the dares were forgotten earns nothing more, in any tab" {
  set_time_limit(120s)
  tab = open_still()
  forgetter = if each(false, true) { open_still() } else { tab }
  snap(tab, 13.5)
  expect becomes_true(2s, () => done(tab) == ["Over"])
  expect figures(tab)[2..4] == ["+1", "+1"] and news(tab) == ["Dare done: Over"]
  forget_in(forgetter)
  wait(3s)
  expect figures(tab)[2..4] == ["+2", "+2"] and done(tab) == [] and news(tab) == []
  throw_afresh(tab, 11.0)
  expect done(tab) == ["Over"] and news(tab) == ["Dare done: Over"]
}

test "a throw counts after the dares were forgotten in a tab that this one didn't hear" {
  tab = open_still()
  throw_afresh(tab, -11.0)
  tab.store(:local, "dares", `{"edition":1,"feats":{"bests":[]}}`, is_heard: false)
  throw_afresh(tab, 11.0)
  expect done(tab) == ["Over"]
}

test "the page plays on if the browser can't save, and saves once it can" {
  set_time_limit(120s)
  tab = open_still()
  tab.set_storage_full(true)
  throw_afresh(tab, 11.0)
  expect done(tab) == ["Over"] and says_unsaved(tab)
  tab.set_storage_full(false)
  throw_afresh(tab, -11.0)
  expect not says_unsaved(tab)
  reload(tab)
  expect done(tab) == ["Over", "Backward"]
}

test "a tab that has failed to save its dares saves them after another tab has saved some" {
  set_time_limit(120s)
  tab = open_still()
  tab.set_storage_full(true)
  throw_afresh(tab, 11.0)
  tab.set_storage_full(false)
  tab.store(:local, "dares", only_backward)
  wait(200ms)
  expect not says_unsaved(tab)
  reload(tab)
  expect done(tab) == ["Over", "Backward"]
}

test "the page plays and saves if what was saved can't be read" {
  set_time_limit(120s)
  damaged = each("\{oops", "[]", `{"feats":{"bests":[["dizzy","fast"]]}}`)
  tab = open_still(dares: damaged)
  expect tab.is_visible("0 of 8 done")
  throw_afresh(tab, 11.0)
  reload(tab)
  expect done(tab) == ["Over"] and tab.stored(:local, "dares.unread") == damaged
}

test "dares that can't be read are left where they are until there's one to save" {
  set_time_limit(120s)
  tab = open_still(dares: "oops")
  tab.click("Hurl")
  wait(3s)
  expect done(tab) == [] and tab.stored(:local, "dares") == "oops"
  expect tab.stored(:local, "dares.unread") is none
  throw_afresh(tab, 11.0)
  expect done(tab) == ["Over"] and tab.stored(:local, "dares.unread") == "oops"
  expect tab.stored(:local, "dares") == `{"edition":0,"feats":{"bests":[["over",0]]}}`
}
