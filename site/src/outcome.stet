// The card that's laid in the middle of the clearing once the trial or the riddle is solved.
import ./art/peach { Peach }
import ./names { name }
import ./play
import ./rules/peaches { Feat }

// By this time the card has faded in. outcome.css is given it, and times the fade to end then.
const arrival_time = 1s

live hearings = play.burned.with_noun("hearing", "hearings")

live heading = if not play.is_riddle {
  "Sorted in {@hearings}"
} else if play.burned == 0 {
  "Solved from the record alone"
} else {
  "Solved in {@hearings}"
}

pub view Outcome() {
  // Someone who's only passing through the tabs keeps the focus there.
  live is_fresh = play.news != :opening

  <section
    class="outcome"
    class.riddle={play.is_riddle}
    style.--arrival-time="{arrival_time.ms()}ms"
    aria-label="The outcome"
  >
    <h2>{@heading}</h2>
    if play.role == :judge { <Feats/> } else { <Havoc spare={play.puzzle.sticks_left(play.game)}/> }
    if play.turning_point?.pair is some(pair) {
      <p class="turning-point">
        "The win slipped away at {name(pair.first)} with {name(pair.second)}."
      </p>
    }
    <div class="buttons">
      <Choice on.choose={play.press(:start_over)}>"Play again"</Choice>
      if play.puzzle.next() is some(next) {
        <Choice class="primary" autofocus={@is_fresh} on.choose={play.press(:open(next))}>
          if play.is_riddle { "Next riddle" } else { "Next trial" }
        </Choice>
      } else if play.puzzle is :trial(:judge, _) {
        <Choice class="primary" autofocus={@is_fresh} on.choose={play.open_riddles()}>
          "Try a riddle"
        </Choice>
      }
    </div>
  </section>
}

// A button on the card. It lies where the last pair stood, so until the card is in view, a press
// was meant for something else.
view Choice(children: view(), on.choose, ...button) {
  var is_in_view = false

  task arrive {
    // A hidden tab has no frames, and its card only begins to fade in once it's shown.
    _ = await Window.next_frame()
    await sleep(arrival_time)
    @is_in_view = true
  }

  <button
    aria-disabled={not @is_in_view}
    on.click={if @is_in_view { on.choose() }}
    // Space clicks when it's let go, which may be after the card has come.
    on.keydown.space={if event.repeat or not @is_in_view { event.prevent_default() }}
    ...
  >
    children()
  </button>
}

view Feats() {
  <ul>
    for feat in Feat.all {
      is_won = feat.is_earned(play.game, play.puzzle)
      <li class.missed={not is_won} style.--order="{Int(feat)}">
        <Peach is_won={is_won}/>
        <span>
          <span class="sr-only">
            if is_won { "Won: " } else { "Missed: " }
          </span>
          {feat.title(play.puzzle)}
        </span>
      </li>
    }
  </ul>
}

// The Old Gibbon always finishes in time, so the most that the King can do is leave him no sticks.
view Havoc(spare: Int) {
  <p class="havoc">
    if spare == 0 {
      "You made him burn every stick. No King could do better."
    } else {
      "He had {spare.with_noun("stick", "sticks")} to spare. Other lies would have cost him them all."
    }
  </p>
}
