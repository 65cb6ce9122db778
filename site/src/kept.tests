import random
import ./monitor { Rule }
import ./physics/helpers { wraps }
import ./physics/rough_play { wild_goal, wild_velocity }
import ./physics/stunts { Stunt }

// `broken` is the inside of a JSON list.
pub fn kept_text(left: Int, right: Int, broken: Str) -> Text {
  counts = "\{\"left\":{left},\"right\":{right}}"
  "\{\"counts\":{counts},\"monitor\":\{\"broken\":[{broken}]},\"is_helped\":false,\"tab\":\"a\"}"
}

const sound_text = `{"counts":{"left":3,"right":-1},"monitor":{"broken":["over","out_of_reach","high"]},"is_helped":true,"tab":"a"}`

test "a kept swing gives each chain's count, the rules in the order broken, and the help" {
  opening = restore(sound_text) else panic("it wasn't restored")
  expect wraps(opening.swing) == (3, -1) and opening.is_helped
  expect opening.monitor.broken == [:over, :out_of_reach, :high]
  expect opening.monitor.remark() == Rule.high.remark
}

expect restore(kept_text(0, 0, "")) == Opening()
expect restore(kept_text(0, 0, `"over","mended"`)) is not none
expect restore(kept_text(2, -2, `"over"`)) is not none
expect restore(kept_text(-5, 4, `"over","out_of_reach"`)) is not none

test "an impossible swing isn't restored" {
  text = each(
    kept_text(40, 40, `"over","out_of_reach"`),
    kept_text(-5, 5, `"over","out_of_reach"`),
    kept_text(0, -6, `"over","out_of_reach"`),
    kept_text(Int.min_value(), 1, `"over","out_of_reach"`),
    kept_text(0, 1, ""),
    kept_text(-3, 0, `"over"`),
    kept_text(0, 0, `"mended"`),
    kept_text(0, 0, `"one_chain"`),
    kept_text(0, 0, `"out_of_reach"`),
    kept_text(1, 1, `"over","high","over"`),
    kept_text(1, 1, `"over"` + `,"high"`.repeat(100_000)),
  )
  expect restore(text) is none
}

test "nonsense isn't restored" {
  text = each<Text>(
    "",
    "\{oops",
    "null",
    "\{}",
    "[".repeat(100_000),
    sound_text.replace("3", "2.5"),
    sound_text.replace("3", "1e999"),
    sound_text.replace("high", "running"),
    sound_text.replace(`"is_helped":true,`, ""),
  )
  expect restore(text) is none
}

test "a swing with any one character changed is refused, or else can be played" (at: u8, c: Char) {
  cut = Int(at) % sound_text.size
  opening = restore("{sound_text[..cut]}{c}{sound_text[cut + 1..]}") else return
  var playground = Playground(swing: opening.swing)
  playground.perform(:toss)
  playground.advance(4.1)
  expect playground.flight is not none
}

// Plays as the page does, and leaves at any frame: in mid-air, in a hand or partway through a
// stunt.
test "whenever it's left, a swing comes back with the same counts, sign and help" (seed: u64) {
  set_time_limit(120s)
  var chance = random.new(seed), playground = Playground(), monitor = Monitor()
  for _ in 0..8 {
    match chance.below(3) {
      0 => playground.perform(Stunt.all[chance.below(8)])
      1 => playground.hold(:carrying(wild_goal(edit chance)))
      else => playground.let_go(wild_velocity(edit chance))
    }

    for _ in 0..chance.below(30) {
      impacts = playground.advance(0.1)
      monitor.watch(playground.swing, impacts, playground.hand is not none)
    }

    opening = restore(json.encode(Kept(playground, monitor, "a"))) else panic("it was lost")
    expect wraps(opening.swing) == wraps(playground.swing)
    expect opening.monitor == monitor and opening.is_helped == playground.is_helped
  }
}
