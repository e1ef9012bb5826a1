// What's written down of a game. It's enough to play the game again up to where it was left.
import json { Json }
import ./evidence { explains }
import ./hearing { Hearing, are_same_two }
import ./troop { Assignment, Monkey, TroopSize }

// It's read from the browser's storage, so it may say anything.
pub data Transcript { hearings: List<Hearing>, witness: Monkey?, blunders: Size, was_advised: Bool }
Transcript is Json

// Its pairs are of the troop and all different, some assignment fits its verdicts, and its witness
// is real in all that do.
pub spec fn Transcript.is_possible(self, size: TroopSize) -> Bool {
  (every later, hearing in @hearings {
    max(hearing.pair.first, hearing.pair.second) < size
      and every earlier in 0..later { not are_same_two(@hearings[earlier].pair, hearing.pair) }
  })
    and (any assignment: Assignment { explains(assignment, size, @hearings) })
    and if @witness is some(witness) {
      witness < size and every assignment: Assignment {
        if explains(assignment, size, @hearings) { assignment.kind_of(witness) == :real }
      }
    }
}
