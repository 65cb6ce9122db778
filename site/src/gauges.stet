// Shows each chain's count of wraps, where its length has gone, and the twist.
import ./game
import ./rules/chains { Lengths, Side }
import ./rules/winding { full_turn }

pub fn signed(count: Int) -> Text {
  if count > 0 { "+{count}" } else if count < 0 { "−{-count}" } else { "0" }
}

expect [signed(2), signed(0), signed(-1)] == ["+2", "0", "−1"]

// Directions are as they're seen from above.
fn describe_twist(angle: Int) -> Text {
  turns = (F64(angle.abs()) / F64(full_turn)).to_fixed(1)
  if turns == "0.0" { return "None" }
  "{turns} turns {if angle > 0 { "clockwise" } else { "counterclockwise" }}"
}

expect describe_twist(-10_000) == "None"
expect describe_twist(-900_000) == "2.5 turns counterclockwise"

pub view Gauges() {
  live swing = game.playground.swing

  <section class="gauges" aria-label="The chains">
    for side in Side.all {
      <ChainGauge
        side={side}
        wraps={@swing.chains.winding(side).turns}
        lengths={@swing.chains.centimeters(side)}
      />
    }
    <dl class="spin">
      <div><dt>"Twist"</dt><dd>{describe_twist(@swing.chains.twist.angle())}</dd></div>
      <div>
        <dt>"Spin"</dt><dd>"{@swing.rpm().to_fixed(0)} rpm"</dd>
      </div>
    </dl>
  </section>
}

view ChainGauge(side: Side, wraps: Int, lengths: Lengths) {
  <div class="chain {side.name}">
    <div class="count" role="status">
      <h2>
        if side == :left { "Left chain" } else { "Right chain" }
      </h2>
      <p>
        <strong key={wraps}>{signed(wraps)}</strong>
        if wraps.abs() == 1 { " wrap" } else { " wraps" }
      </p>
    </div>
    <div class="length" aria-hidden="true">
      <span class="hanging" style.flex-grow={lengths.hanging}></span>
      <span class="wrapped" style.flex-grow={lengths.wrapped}></span>
      <span class="twisted" style.flex-grow={lengths.twisted}></span>
    </div>
    <dl>
      <div class="hanging"><dt>"Hanging"</dt><dd>"{lengths.hanging} cm"</dd></div>
      <div class="wrapped"><dt>"Wrapped"</dt><dd>"{lengths.wrapped} cm"</dd></div>
      <div class="twisted"><dt>"Twisted"</dt><dd>"{lengths.twisted} cm"</dd></div>
    </dl>
  </div>
}
