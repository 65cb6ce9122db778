// The sign that lists the playground's rules, each of which is crossed out when it's broken.
import ./game
import ./monitor { Rule }
import ./play

pub view Sign() {
  <section class="sign">
    <h2>"Playground rules"</h2>
    <ol>
      for rule in Rule.all {
        <li>
          if game.monitor.broken.has(rule) {
            <s>{rule.text}</s><span class="sr-only">" (broken)"</span>
          } else {
            {rule.text}
          }
        </li>
      }
    </ol>
    <footer>
      <p>"{game.monitor.broken.size} of {Rule.all.size} broken"</p>
      <button class="small ghost" on.click={play.start_over()}>"Start over"</button>
    </footer>
  </section>
}
