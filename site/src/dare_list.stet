// The list of dares, each with its hint and any best.
import icons { Icon }
import widgets/dialog
import ./last_throw { describe_speed }
import ./progress
import ./rules/dares { Dare }

fn describe_best(dare: Dare, figure: Int) -> Text? {
  match dare {
    :so_close => "{figure} cm"
    :just_enough => describe_speed(figure)
    :dizzy => "{figure} rpm"
    else => none
  }
}

action ask_to_forget() {
  skip if running

  is_sure = await dialog.confirm(
    "Forget your dares?",
    detail: "Every dare and best is cleared, in all your tabs.",
    accept: "Forget them",
    decline: "Keep them",
    is_destructive: true,
  )
  if is_sure { progress.forget() }
}

pub view DareList() {
  <section class="dares" aria-label="Dares">
    <div class="heading">
      <h2>"Dares"</h2>
      <p>"{progress.book.feats.done().size} of {Dare.all.size} done"</p>
      <button class="small ghost" on.click={ask_to_forget()}>"Forget my dares"</button>
    </div>
    if progress.has_failed_to_save {
      <p class="unsaved" role="alert">
        "This browser couldn’t save your dares, so a reload may undo changes to them."
      </p>
    }
    <ol>
      for dare in Dare.all {
        <DareRow dare={dare} best={progress.book.feats.best(dare)}/>
      }
    </ol>
    <p class="term">"A low start has no wraps, and the seat under 1 m up."</p>
  </section>
}

view DareRow(dare: Dare, best: Int?) {
  <li class.done={best is not none}>
    <Icon name={if best is none { icons.circle } else { icons.circle_check_big }}/>
    <p>
      <b>{dare.title}</b>
      if best is some(figure) {
        <span class="sr-only">" (done)"</span>
        if describe_best(dare, figure) is some(text) { " " <span class="best">"Best {text}"</span> }
      }
      " {dare.hint}"
    </p>
  </li>
}
