// The clearing, with the troop around it.
import browser
import ./art/scenery { Crag }
import ./member { Member }
import ./outcome { Outcome }
import ./play
import ./seating { Shape }
import ./threads { Thread }

// This has to be style.css's width for a phone. It's in em, so it follows the browser's font.
const phone = "(max-width: 40em)"

var shape = shape_for_window()

fn shape_for_window() -> Shape {
  if Window.matches_media(phone) { :square } else { :wide }
}

task follow_window {
  query = window.match_media(phone)
  loop {
    _ = await query.next_change()
    @shape = shape_for_window()
  }
}

pub view Clearing() {
  live seats = @shape.seats(play.puzzle.size())

  <div class="clearing {@shape.name}" role="group" aria-label="The troop">
    <svg viewBox="0 0 {@shape.width} {@shape.height}" aria-hidden="true">
      <Crag shape={@shape}/>
      <g class="threads" class.dimmed={play.on_stage is not none}>
        for i, hearing in play.game.evidence.hearings key i {
          (from, to) = (@seats[hearing.pair.first], @seats[hearing.pair.second])
          <Thread hearing={hearing} from={from} to={to} center={@shape.center()}/>
        }
      </g>
    </svg>
    if play.game.evidence.hearings.is_empty() and play.role == :judge and play.on_stage is none {
      <Inscription/>
    }
    for monkey in play.game.monkeys() {
      <Member monkey={monkey} seat={@seats[monkey]} shape={@shape}/>
    }
    if play.is_solved { <Outcome/> }
  </div>
}

// This is written on the ground until the first hearing.
view Inscription() {
  <p class="inscription">
    <strong>"Not all of these monkeys are real."</strong>
    "Find one that you can trust, and then sort out the rest."
  </p>
}
