// The strip below the clearing, which says what has just happened and what to do next.
import ./art/old_gibbon { OldGibbon }
import ./names { name }
import ./narration
import ./play
import ./replies { Replies }
import ./rules/peaches

live report = narration.report(play.news, play.puzzle, play.game, on_stage: play.on_stage)
live instruction = narration.instruction(play.court, play.summoned)

// Advice and taking back cost the judge the same peach, which can only be lost once.
live price: Text? = if play.role == :judge and peaches.is_unaided(play.game) {
  "costs a peach"
} else {
  none
}

pub view Prompt() {
  <section class="prompt" aria-label="What to do" tabindex="-1">
    if play.news is :advised(_) and play.on_stage is none { <OldGibbon/> }
    <div class="words">
      <TakeBack/>
      <div role="status">
        <p class="report">{@report}</p>
        <p class="instruction">{@instruction}</p>
      </div>
    </div>
    if play.summoned is some(pair) {
      <Replies pair={pair}/>
    } else if not play.is_solved {
      <Actions/>
    }
  </section>
}

view TakeBack() {
  live shown_price = if play.may_take_back { @price } else { none }

  <button
    class="take-back"
    class.free={play.role == :king}
    aria-label="Take back"
    aria-description={@shown_price}
    aria-disabled={not play.may_take_back}
    on.click={play.press(:take_back)}
  >
    <span>
      "Take back" if @shown_price is some(price) { <small>{price}</small> }
    </span>
  </button>
}

// Both buttons are always there, or a double click on the first would land on the second.
view Actions() {
  live candidate = if play.game.seeks_witness() { play.called } else { none }

  <div class="actions">
    <button class="primary" aria-disabled={@candidate is none} on.click={play.press(:name_witness)}>
      if play.game.witness is some(witness) {
        "{name(witness)} is your witness"
      } else if @candidate is some(monkey) {
        "Name {name(monkey)} as witness"
      } else {
        "Name a witness"
      }
    </button>
    <button
      aria-label="Ask the Old Gibbon"
      aria-description={@price}
      on.click={play.press(:ask_advice)}
    >
      <span>
        "Ask the Old Gibbon" if @price is some(price) { <small>{price}</small> }
      </span>
    </button>
  </div>
}
