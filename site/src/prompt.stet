// The strip below the clearing, which says what has just happened and what to do next.
import ./names { name }
import ./narration
import ./play

pub view Prompt() {
  <section class="prompt" aria-label="What to do">
    <div class="words" role="status">
      if play.on_stage is some(hearing) {
        <p class="report">
          "{name(hearing.pair.first)} and {name(hearing.pair.second)} look each other over…"
        </p>
        <p class="instruction">"You needn’t wait to call the next monkey."</p>
      } else {
        <p class="report">{narration.report(play.news, play.game)}</p>
        <p class="instruction">{narration.instruction(play.called)}</p>
      }
    </div>
  </section>
}
