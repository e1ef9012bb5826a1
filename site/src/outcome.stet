// The card that's laid in the middle of the clearing once the troop is sorted.
import ./art/peach { Peach }
import ./play
import ./rules/peaches { Feat }

pub view Outcome() {
  live hearings = play.game.evidence.hearings.size

  <section class="outcome" aria-label="The outcome">
    <h2>"Sorted in {@hearings.with_noun("hearing", "hearings")}"</h2>
    <ul>
      for feat in Feat.all {
        is_won = feat.is_earned(play.game, play.trial)
        <li class.missed={not is_won} style.--order="{Int(feat)}">
          <Peach is_won={is_won}/>
          <span>
            <span class="sr-only">
              if is_won { "Won: " } else { "Missed: " }
            </span>
            {feat.title}
          </span>
        </li>
      }
    </ul>
    <div class="buttons">
      <button on.click={play.start_over()}>"Play again"</button>
      if play.trial.next() is some(next) {
        <button class="primary" autofocus on.click={play.open(next)}>"Next trial"</button>
      }
    </div>
  </section>
}
