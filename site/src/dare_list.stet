// The list of dares, each with its hint and any best.
import icons { Icon }
import ./last_throw { describe_speed }
import ./progress
import ./rules/dares { Dare }

fn describe_best(dare: Dare, figure: Int) -> Text? {
  match dare {
    :so_close => "{figure} cm"
    :just_enough => describe_speed(figure)
    :dizzy => "{figure} rpm"
    else => none
  }
}

pub view DareList() {
  <section class="dares" aria-label="Dares">
    <div class="heading">
      <h2>"Dares"</h2>
      <p>"{progress.feats.done().size} of {Dare.all.size} done"</p>
    </div>
    <ol>
      for dare in Dare.all {
        <DareRow dare={dare} best={progress.feats.best(dare)}/>
      }
    </ol>
    <p class="term">"A low start has no wraps, and the seat under 1 m up."</p>
  </section>
}

view DareRow(dare: Dare, best: Int?) {
  <li class.done={best is not none}>
    <Icon name={if best is none { icons.circle } else { icons.circle_check_big }}/>
    <p>
      <b>{dare.title}</b>
      if best is some(figure) {
        <span class="sr-only">" (done)"</span>
        if describe_best(dare, figure) is some(text) { " " <span class="best">"Best {text}"</span> }
      }
      " {dare.hint}"
    </p>
  </li>
}
