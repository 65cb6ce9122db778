// The report on the latest throw, what it earned, and whether the swing has been helped.
import ./game
import ./gauges { signed }
import ./progress
import ./rules/report { Report }

pub fn describe_speed(tenths: Int) -> Text { "{(F64(tenths) / 10.0).to_fixed(1)} m/s" }

pub fn describe_height(centimeters: Int) -> Text {
  "{centimeters.abs()} cm {if centimeters < 0 { "below" } else { "above" }}"
}

expect [describe_speed(0), describe_speed(105)] == ["0.0 m/s", "10.5 m/s"]
expect [describe_height(-38), describe_height(132)] == ["38 cm below", "132 cm above"]

pub view LastThrow() {
  live report = game.playground.flight?.report
  live release = game.playground.flight?.release

  <section class="report" aria-label="The last throw">
    if @report is some(report) {
      <Figures report={report}/>
    } else {
      <p class="waiting">"Throw the seat, and its report shows here."</p>
    }
    <div class="notes">
      // Unlike a status, this has only what's added read out, so each item is heard once.
      <p class="news" aria-live="polite">
        for item in progress.news {
          <span>"{if item.is_first { "Dare done" } else { "New best" }}: {item.dare.title}"</span>
        }
      </p>
      if game.playground.is_helped {
        <p class="fairness">
          "The swing is helped, so throws earn nothing. For a fair go, let Unwind finish or Start over."
        </p>
      } else if @release is some(release) and not release.can_earn() {
        <p class="fairness">
          if release.is_helped {
            "That throw was helped, and earned nothing. The swing is free now, so the next one counts."
          } else {
            "That throw earns nothing. Let go with both hooks below the bar."
          }
        </p>
      }
    </div>
  </section>
}

view Figures(report: Report) {
  <dl>
    <div><dt>"Speed"</dt><dd>{describe_speed(report.speed)}</dd></div>
    <div>
      <dt>"Highest, from bar"</dt><dd>{describe_height(report.highest)}</dd>
    </div>
    <div>
      <dt>"Left"<span class="sr-only">" count's change"</span></dt>
      <dd>{signed(report.changes.left)}</dd>
    </div>
    <div>
      <dt>"Right"<span class="sr-only">" count's change"</span></dt>
      <dd>{signed(report.changes.right)}</dd>
    </div>
    <div><dt>"Top spin"</dt><dd>"{report.fastest_spin} rpm"</dd></div>
  </dl>
}
