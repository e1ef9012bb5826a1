// The card that's laid in the middle of the clearing once the troop is sorted.
import ./art/peach { Peach }
import ./play
import ./rules/peaches { Feat }

pub view Outcome() {
  // Someone who's only passing through the tabs keeps the focus there.
  live is_fresh = play.news != :opening

  <section class="outcome" aria-label="The outcome">
    <h2>"Sorted in {play.burned.with_noun("hearing", "hearings")}"</h2>
    if play.role == :judge { <Feats/> } else { <Havoc spare={play.puzzle.sticks_left(play.game)}/> }
    <div class="buttons">
      <button on.click={play.start_over()}>"Play again"</button>
      if play.puzzle.next() is some(next) {
        <button class="primary" autofocus={@is_fresh} on.click={play.open(next)}>
          "Next trial"
        </button>
      }
    </div>
  </section>
}

view Feats() {
  <ul>
    for feat in Feat.all {
      is_won = feat.is_earned(play.game, play.puzzle)
      <li class.missed={not is_won} style.--order="{Int(feat)}">
        <Peach is_won={is_won}/>
        <span>
          <span class="sr-only">
            if is_won { "Won: " } else { "Missed: " }
          </span>
          {feat.title(play.puzzle)}
        </span>
      </li>
    }
  </ul>
}

// The Old Gibbon always finishes in time, so the most that the King can do is leave him no sticks.
view Havoc(spare: Int) {
  <p class="havoc">
    if spare == 0 {
      "You made him burn every stick. No King could do better."
    } else {
      "He had {spare.with_noun("stick", "sticks")} to spare. Other lies would have cost him them all."
    }
  </p>
}
