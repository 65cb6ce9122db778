// The playground monitor, who notices each rule on the sign as it's broken.
import json { Json }
import ./physics/frame
import ./physics/swing { Impacts, Swing }
import ./rules/counts { Counts }

pub table Rule | text: Str                       | remark: Str {
  crooked      | "No swinging crooked"           | "“Straight lines, please!”"
  high         | "No going higher than the bar"  | "“That’s quite high enough.”"
  crash        | "No slack chains or crashing"   | "“I heard that.”"
  twist        | "No twisting the chains"        | "“Someone will lose a finger.”"
  spin         | "No spinning over 100 rpm"      | "“I feel ill just watching.”"
  over         | "No throwing it over the bar"   | "“Who did that?”"
  one_chain    | "Especially not just one chain" | "“How is that even possible?”"
  out_of_reach | "No wrapping it three times"    | "“Now nobody can reach it.”"
  mended       | "Do not unwind it yourself"     | "“…Thank you. Don’t do it again.”"
}

pub Rule is Json

const most_allowed_rpm = 100.0
const crashing_speed = 3.5

// The rules that have been broken, in the order that it happened.
pub type Monitor { pub readonly broken: List<Rule> }
  // allow(slow-guard): There are nine rules, so the test of a longer list fails by its tenth.
  claim every later in 0..@broken.size {
    every earlier in 0..later { @broken[earlier] != @broken[later] }
  }

pub Monitor is Json

pub fn Monitor.new() -> Monitor { Monitor { broken: [] } }

pub fn Monitor.watch(edit self, swing: Swing, impacts: Impacts, is_held: Bool) {
  // A rule stays crossed out, and the whistle, which blows when the list grows, isn't for an old
  // one.
  claim @broken.size >= old @broken.size and @broken[..old @broken.size] == old @broken

  for rule in Rule.all {
    if not @broken.has(rule) and @sees_broken(rule, swing, impacts, is_held) { @broken.push(rule) }
  }
}

fn Monitor.sees_broken(self, rule: Rule, swing: Swing, impacts: Impacts, is_held: Bool) -> Bool {
  (left, right) = (swing.chains.left, swing.chains.right)

  // One hook is nearly always over the bar a moment before the other, so some rules wait for both.
  is_down = swing.chains.is_below_bar()
  match rule {
    :crooked => not is_held and swing.seat.position.x.abs() > 0.45
    :high => not is_held and swing.seat.position.y > frame.bar_height
    :crash => not is_held and impacts.jerk > crashing_speed
    :twist => swing.chains.twist.turns.abs() >= 2
    :spin => not is_held and swing.rpm() > most_allowed_rpm
    :over => left.turns != 0 or right.turns != 0
    :one_chain => is_down and left.turns != right.turns
    :out_of_reach => max(left.turns.abs(), right.turns.abs()) >= 3
    :mended => is_down and @broken.has(:over) and swing.chains.is_unwound()
  }
}

// Whether it has crossed out what it would have, on watching a swing get to these counts.
pub fn Monitor.could_have_seen(self, counts: Counts) -> Bool {
  most = max(counts.left.abs(), counts.right.abs())
  has_been_over = most > 0 or @broken.any(rule => rule is :one_chain | :out_of_reach | :mended)
  (@broken.has(:over) or not has_been_over) and (@broken.has(:out_of_reach) or most < 3)
}

pub fn Monitor.remark(self) -> Str {
  if @broken.size == Rule.all.size { return "Every rule is broken. The monitor has gone home." }
  @broken.last()?.remark else "Nobody’s watching. Go on."
}
