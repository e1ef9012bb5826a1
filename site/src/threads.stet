// Each hearing leaves a thread on the ground between its two monkeys.
import ./play
import ./rules/hearing { Hearing, Reply }
import ./seating { Point }

pub view Thread(hearing: Hearing, from: Point, to: Point, center: Point) {
  // It bends toward the middle, so that it shows even between neighbors.
  live bend = from.toward(to, 0.5).toward(center, 0.75)
  live knot = from.toward(to, 0.5).toward(@bend, 0.5)
  live marks = [hearing.pair.first, hearing.pair.second].map(monkey => play.game.mark(monkey))
  live is_settled = @marks.has(:exposed) or not @marks.has(:unknown)

  <g class="thread {hearing.reply.name}" class.settled={@is_settled}>
    <path class="cord" d="M{from.x} {from.y}Q{@bend.x} {@bend.y} {to.x} {to.y}"/>
    <g transform="translate({@knot.x} {@knot.y})">
      <Knot reply={hearing.reply} degrees={from.degrees_to(to)}/>
    </g>
  </g>
}

// A knot to put beside some words. Those name a lone accuser first, so its arrow points right.
pub view Sign(reply: Reply) {
  <svg class="sign" viewBox="-13 -13 26 26" aria-hidden="true">
    <Knot reply={reply} degrees={if reply == :second_accuses { 180.0 } else { 0.0 }}/>
  </svg>
}

// A reply's emblem. If only one monkey accuses, it points at the accused, given that `degrees` is
// the direction from the first to the second.
view Knot(reply: Reply, degrees: F64) {
  <g class="knot {reply.name}">
    <circle r="12"/>
    match reply {
      :both_vouch => <path d="M0 7C-11-1-5-9 0-3.5C5-9 11-1 0 7z"/>
      :both_accuse => <path d="M2.5-8.5-5.5 1.5h4.5l-1.5 7 8-10h-4.5z"/>
      :first_accuses => <Arrow degrees={degrees}/>
      :second_accuses => <Arrow degrees={degrees + 180.0}/>
    }
  </g>
}

view Arrow(degrees: F64) {
  <path d="M-7-2h6v-4l9 6-9 6V2h-6z" transform="rotate({degrees})"/>
}
