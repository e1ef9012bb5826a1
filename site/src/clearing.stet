// The clearing, with the troop around it.
import ./art/monkey { Figure }
import ./art/scenery { Crag }
import ./names { name }
import ./rules/game { Game }
import ./rules/troop { Monkey }
import ./seating { Point, Shape }

var shape = shape_for_window()

fn shape_for_window() -> Shape {
  if Window.matches_media("(max-width: 640px)") { :tall } else { :wide }
}

task follow_window {
  loop {
    await Window.wait_for(["resize"])
    @shape = shape_for_window()
  }
}

pub view Clearing(game: Game) {
  live size = game.evidence.size
  live seats = @shape.seats(@size)

  <div class="clearing {@shape.name}">
    <svg viewBox="0 0 {@shape.width} {@shape.height}" aria-hidden="true">
      <Crag shape={@shape}/>
    </svg>
    for monkey in game.monkeys() {
      <Member monkey={monkey} place={@seats[monkey]} width={@shape.monkey_width(@size)}/>
    }
  </div>
}

view Member(monkey: Monkey, place: Point, width: F64) {
  <button
    class="member plain"
    style.left="{100.0 * place.x / @shape.width}%"
    style.top="{100.0 * place.y / @shape.height}%"
    style.width="{100.0 * width / @shape.width}%"
    style.--beat="{-F64(monkey * 37 % 60) / 10.0}s"
  >
    <svg viewBox="-60 -60 120 120" aria-hidden="true">
      <ellipse class="shadow" cy="55" rx="36" ry="7"/>
      <Figure mood={:calm}/>
    </svg>
    <span class="name">{name(monkey)}</span>
  </button>
}
