// The clearing, with the troop around it.
import ./art/scenery { Crag }
import ./member { Member }
import ./play
import ./seating { Shape }

var shape = shape_for_window()

fn shape_for_window() -> Shape {
  if Window.matches_media("(max-width: 640px)") { :tall } else { :wide }
}

task follow_window {
  loop {
    await Window.wait_for(["resize"])
    @shape = shape_for_window()
  }
}

pub view Clearing() {
  live seats = @shape.seats(play.trial.size)

  <div class="clearing {@shape.name}" role="group" aria-label="The troop">
    <svg viewBox="0 0 {@shape.width} {@shape.height}" aria-hidden="true">
      <Crag shape={@shape}/>
    </svg>
    for monkey in play.game.monkeys() {
      <Member monkey={monkey} seat={@seats[monkey]} shape={@shape}/>
    }
  </div>
}
