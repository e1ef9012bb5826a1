// The proof that taking a hearing back costs a peach for good. The page never runs this code.
part of peaches

// All that can happen to a court, short of being discarded.
pub type Move =
  | call(Monkey, seed: Int)
  | dictate(Reply)
  | call_witness
  | end_hearing
  | name_witness
  | ask_advice
  | take_back
  | reload

fn make_move(edit court: Court, move: Move) {
  claim court.role() == old court.role()
  claim if court.role() == :judge { court.game.blunders >= old court.game.blunders }

  match move {
    :call(monkey, seed) => _ = court.call(monkey, seed)
    :dictate(reply) => _ = court.dictate(reply)
    :call_witness => court.call_witness()
    :end_hearing => _ = court.end_hearing()
    :name_witness => _ = court.name_witness()
    :ask_advice => _ = court.ask_advice()
    :take_back => _ = court.take_back()
    :reload => court = Court.resume(court.puzzle, court.transcript()) else Court(court.puzzle)
  }
}

// Once the judge has taken a hearing back, no moves lead to three peaches.
pub fn score_after_taking_back(take court: Court, later: [Move]) -> Best? {
  claim if result is some(scored) { scored.peaches < 3 }

  _ = try court.take_back()
  for move in later {
    // The blunder is never forgiven, and the King has no score.
    invariant court.role() == :king or court.game.blunders > 0

    make_move(edit court, move)
  }

  score(court)
}
