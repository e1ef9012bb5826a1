// The King's riddles, from easy to hard. The comments give the answers away.
import json { Json }
import ./foresight { Sticks }
import ./game { Game }
import ./hearing { Hearing, Pair }
import ./transcript { Transcript }
import ./troop { Monkey, TroopSize }

// The sticks are the fewest hearings that are sure to prove some monkey real.
pub table Riddle          | size: TroopSize | sticks: Sticks | title: Str {
  odd_one_out             | 5               | 0              | "The Odd One Out"
  no_room_for_two         | 8               | 0              | "No Room for Two"
  ring_of_five            | 9               | 0              | "A Ring of Five"
  nothing_left_to_ask     | 9               | 0              | "Nothing Left to Ask"
  let_them_quarrel        | 7               | 1              | "Let Them Quarrel"
  common_enemy            | 9               | 1              | "A Common Enemy"
  three_corners           | 10              | 1              | "Three Corners"
  two_tangles             | 11              | 1              | "Two Tangles"
  strangers_for_bait      | 13              | 1              | "Strangers for Bait"
  two_bands_and_a_quarrel | 10              | 2              | "Two Bands and a Quarrel"
  loose_ends              | 11              | 2              | "Loose Ends"
  three_less_one          | 12              | 2              | "Three Less One"
  a_band_must_wait        | 12              | 3              | "A Band Must Wait"
  kings_last_hair         | 13              | 3              | "The King’s Last Hair"
}

Riddle is Json

pub fn Riddle.next(self) -> Riddle? { Riddle.all.get(Int(self) + 1) }

// The build replays the given hearings, and stops if they aren't possible.
const starts: List<Game> = Riddle.all.map(riddle => {
  opening = Transcript { hearings: riddle.given(), witness: none, blunders: 0, was_advised: false }
  Game.replay(riddle.size, opening) else panic("a riddle's given hearings aren't possible")
})

// The game before the judge's first move.
pub fn Riddle.start(self) -> Game {
  claim never panics
  claim result.evidence.size == @size and result.evidence.hearings == @given()
  claim result.witness is none and result.blunders == 0 and not result.was_advised

  starts[Int(self)]
}

// Every riddle can be won within its sticks, whatever is said, and none within fewer. The build
// plays them all out, by a search that's proved to be exact.
claim are_sticks_exact

const are_sticks_exact: Bool = Riddle.all.all(riddle => {
  evidence = riddle.start().evidence
  foresight.is_sure(evidence, riddle.sticks) and not foresight.is_sure(evidence, riddle.sticks - 1)
})

// The hearings that a riddle begins with, oldest first. Almond is monkey 0.
pub fn Riddle.given(self) -> List<Hearing> {
  match self {
    // Each quarrel hides a double, and that's all of them.
    :odd_one_out => [quarrel(0, 1), quarrel(3, 4)]

    // There's room for one more double, so a lone monkey might be it, but a band can't.
    :no_room_for_two => [quarrel(0, 1), vouch(3, 4), quarrel(6, 7)]

    // An odd ring of quarrels hides three doubles, where the same five in a line would hide two.
    :ring_of_five => [
      quarrel(0, 1), quarrel(1, 2), quarrel(2, 3), quarrel(3, 4), quarrel(4, 0), quarrel(6, 7),
    ]

    // The first tangle hides two doubles whichever side is lying, and the slip shows another.
    :nothing_left_to_ask => [quarrel(0, 1), vouch(1, 2), quarrel(2, 3), quarrel(4, 5), slip(6, 7)]

    // Two strangers either make a band that's too large, or use up the last double.
    :let_them_quarrel => [quarrel(1, 2), quarrel(4, 5)]

    // Their enemy is exposed, so its three accusers are as good as strangers.
    :common_enemy => [quarrel(0, 1), quarrel(2, 4), quarrel(3, 4), quarrel(4, 5), quarrel(7, 8)]

    // A triangle hides two doubles, so its third corner isn't left over to be paired.
    :three_corners => [quarrel(0, 1), quarrel(1, 2), quarrel(2, 0), quarrel(5, 6)]

    // One tangle cancels out, but the other has a band to spare.
    :two_tangles => [
      quarrel(0, 1), quarrel(0, 2), vouch(2, 3), vouch(4, 5), quarrel(5, 6), quarrel(5, 7),
      vouch(8, 9),
    ]

    // The two strangers would only make a third band of two, so it has to be an unequal match, or
    // the two bands with each other.
    :strangers_for_bait => [
      quarrel(0, 1), vouch(2, 3), quarrel(3, 4), quarrel(4, 5), vouch(5, 6), quarrel(8, 9),
      quarrel(10, 11),
    ]

    // Like is matched with like, in either order.
    :two_bands_and_a_quarrel => [vouch(0, 1), vouch(2, 3), quarrel(4, 5)]

    // A line of three is a quarrel and a stranger, who may be either end but never both.
    :loose_ends => [
      quarrel(0, 1), quarrel(1, 2), vouch(3, 4), quarrel(5, 6), quarrel(6, 7), vouch(8, 9),
    ]

    // An enemy cancels one of a band of three, which leaves it a match for a band of two.
    :three_less_one => [quarrel(0, 1), vouch(1, 2), vouch(2, 3), vouch(5, 6), quarrel(8, 9)]

    // The rival bands cancel out, and the third has no match until the strangers have made one.
    :a_band_must_wait => [vouch(0, 1), quarrel(1, 2), vouch(2, 3), vouch(7, 8)]

    // There's no stick to spare for the strangers, or for two bands that share an enemy.
    :kings_last_hair => [
      vouch(0, 1), quarrel(1, 2), quarrel(2, 3), vouch(3, 4), vouch(6, 7), quarrel(7, 8),
      quarrel(8, 9), vouch(9, 10),
    ]
  }
}

fn vouch(first: Monkey, second: Monkey) -> Hearing {
  Hearing { pair: Pair { first, second }, reply: :both_vouch }
}

fn quarrel(first: Monkey, second: Monkey) -> Hearing {
  Hearing { pair: Pair { first, second }, reply: :both_accuse }
}

// The second vouches for the first, who accuses it.
fn slip(first: Monkey, second: Monkey) -> Hearing {
  Hearing { pair: Pair { first, second }, reply: :first_accuses }
}
