// The strip below the clearing, which says what has just happened and what to do next.
import ./art/old_gibbon { OldGibbon }
import ./names { name }
import ./narration
import ./play

pub view Prompt() {
  <section class="prompt" aria-label="What to do" tabindex="-1">
    if play.news is :advised(_) and play.on_stage is none { <OldGibbon/> }
    <div class="words" role="status">
      if play.on_stage is some(hearing) {
        <p class="report">
          "{name(hearing.pair.first)} and {name(hearing.pair.second)} look each other over…"
        </p>
        <p class="instruction">"You needn’t wait to call the next monkey."</p>
      } else {
        <p class="report">{narration.report(play.news, play.game)}</p>
        <p class="instruction">{narration.instruction(play.game, play.called)}</p>
      }
    </div>
    <div class="actions">
      if narration.seeks_witness(play.game) and play.called is some(monkey) {
        <button class="primary" on.click={play.name_witness()}>
          "Name {name(monkey)} as witness"
        </button>
      }
      if not play.game.is_solved() {
        <button on.click={play.ask_advice()}>"Ask the Old Gibbon"</button>
      }
    </div>
  </section>
}
