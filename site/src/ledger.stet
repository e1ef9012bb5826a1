// The scroll beside the clearing, which keeps the score and the record.
import ./narration
import ./play
import ./threads { Sign }

pub view Ledger() {
  live evidence = play.game.evidence

  <section class="ledger" aria-label="The score">
    <hgroup>
      <p>
        "Trial {Int(play.trial) + 1} · "
        if play.role == :king { "You are the King" } else { "The King is {play.trial.temper.name}" }
      </p>
      <h2>{play.trial.title}</h2>
      if play.role == :judge and play.basket.best(play.puzzle) is some(best) {
        <p class="best">
          "Your best: {best.peaches.with_noun("peach", "peaches")}, "
          {best.hearings.with_noun("hearing", "hearings")}
        </p>
      }
    </hgroup>
    <Incense sticks={play.puzzle.sticks()} burned={play.burned}/>
    <p class="ways">
      <strong key={@evidence.remaining.size}>{@evidence.remaining.size.with_commas()}</strong>
      if @evidence.remaining.size == 1 { " way" } else { " ways" }
      " that the doubles could be hiding"
    </p>
    <Record/>
  </section>
}

view Incense(sticks: Int, burned: Int) {
  <figure class="incense">
    <svg viewBox="-140 0 280 62" aria-hidden="true">
      for stick in 0..sticks {
        offset = F64(stick) - F64(sticks - 1) / 2.0
        <g
          transform="translate({offset * 10.0} 48) rotate({offset * 2.2})"
          class.burned={stick < burned}
        >
          <path class="stick" d="M0 0v-42"/>
          if stick == burned { <circle class="ember" cy="-42" r="3.2"/> }
        </g>
      }

      reach = F64(sticks) * 5.0 + 14.0
      <path class="bowl" d="M{-reach} 46H{reach}q-2 14-16 14H{16.0 - reach}q-14 0-16-14z"/>
      <path class="rim" d="M{-reach - 2.0} 46H{reach + 2.0}"/>
    </svg>
    <figcaption class.late={burned > sticks}>{narration.incense_left(sticks, burned)}</figcaption>
  </figure>
}

// The latest hearing is at the top.
view Record() {
  live hearings = play.game.evidence.hearings

  if @hearings.is_empty() {
    <p class="no-record">"Each hearing burns one stick, and is written down here."</p>
  } else {
    <ol class="record" aria-label="Hearings" tabindex="0" reversed>
      for place in reverse 0..@hearings.size {
        <li>
          <Sign reply={@hearings[place].reply}/>
          {narration.verdicts(@hearings[place])}
        </li>
      }
    </ol>
  }
}
