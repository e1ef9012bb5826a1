// The scroll beside the clearing, which keeps the score and the record.
import ./narration
import ./play
import ./rules/hearing { Hearing }
import ./scores
import ./threads { Sign }

pub view Ledger() {
  live evidence = play.game.evidence

  <section class="ledger" aria-label="The score">
    <hgroup>
      <p>
        match play.puzzle {
          :trial(:judge, trial) => "Trial {Int(trial) + 1} · The King is {trial.temper.name}"
          :trial(:king, trial) => "Trial {Int(trial) + 1} · You are the King"
          :riddle(riddle) => "Riddle {Int(riddle) + 1} · The King punishes mistakes"
        }
      </p>
      <h2>{play.puzzle.title()}</h2>
      if play.role == :judge and scores.basket.best(play.puzzle) is some(best) {
        <p class="best">
          "Your best: {best.peaches.with_noun("peach", "peaches")}, "
          {best.hearings.with_noun("hearing", "hearings")}
        </p>
      }
    </hgroup>
    <Incense sticks={play.puzzle.sticks()} burned={play.burned}/>
    <p class="ways">
      <strong key={@evidence.remaining.size}>{@evidence.remaining.size.with_commas()}</strong>
      if @evidence.remaining.size == 1 { " way" } else { " ways" }
      " that the doubles could be hiding"
    </p>
    <Record/>
  </section>
}

view Incense(sticks: Int, burned: Int) {
  <figure class="incense">
    <svg viewBox="-140 0 280 62" aria-hidden="true">
      for stick in 0..sticks {
        offset = F64(stick) - F64(sticks - 1) / 2.0
        <g
          transform="translate({offset * 10.0} 48) rotate({offset * 2.2})"
          class.burned={stick < burned}
        >
          <path class="stick" d="M0 0v-42"/>
          if stick == burned { <circle class="ember" cy="-42" r="3.2"/> }
        </g>
      }

      reach = F64(sticks) * 5.0 + 14.0
      <path class="bowl" d="M{-reach} 46H{reach}q-2 14-16 14H{16.0 - reach}q-14 0-16-14z"/>
      <path class="rim" d="M{-reach - 2.0} 46H{reach + 2.0}"/>
    </svg>
    <figcaption class.late={burned > sticks}>{narration.incense_left(sticks, burned)}</figcaption>
  </figure>
}

// The latest hearing is at the top, and a riddle's given ones are set apart below the player's.
view Record() {
  live given = play.puzzle.given()
  live own = play.game.evidence.hearings[@given.size..].list()

  if @given.is_empty() and @own.is_empty() {
    <p class="no-record">"Each hearing burns one stick, and is written down here."</p>
  } else {
    <div class="record" role="group" aria-label="The record" tabindex="0">
      if not @own.is_empty() { <Entries hearings={@own} aria-label="Hearings"/> }
      if not @given.is_empty() {
        <div class="given">
          <h3>"Given with the riddle"</h3>
          <Entries hearings={@given} aria-label="Given hearings"/>
        </div>
      }
    </div>
  }
}

view Entries(hearings: [Hearing], ...ol) {
  <ol reversed ...>
    for place in reverse 0..hearings.size {
      <li>
        <Sign reply={hearings[place].reply}/>
        {narration.verdicts(hearings[place])}
      </li>
    }
  </ol>
}
