// The peaches that a trial or a riddle earns, and the best that the player has done at each.
import json { Json }
import ./court { Court }
import ./game { Game }
import ./hearing { Reply }
import ./puzzle { Puzzle }
import ./riddles { Riddle }
import ./trials { Trial }
import ./troop { Monkey }

part proofs/peaches

pub type Peaches = Int where 0 <= it <= 3

// Each is worth one peach.
pub type Feat = solved | in_time | unaided

pub fn Feat.title(self, puzzle: Puzzle) -> Str {
  match self {
    :solved => if puzzle is :riddle(_) { "Found a witness" } else { "Sorted the troop" }
    :in_time => "Made the incense last"
    :unaided => "Had no blunder or advice"
  }
}

pub fn Feat.is_earned(self, game: Game, puzzle: Puzzle) -> Bool {
  puzzle.is_solved(game) and match self {
    :solved => true
    :in_time => puzzle.sticks_left(game) >= 0
    :unaided => is_unaided(game)
  }
}

pub fn is_unaided(game: Game) -> Bool { game.blunders == 0 and not game.was_advised }

pub fn earned(game: Game, puzzle: Puzzle) -> Peaches {
  spec is_in_time = game.evidence.hearings.size <= puzzle.given().size + puzzle.sticks()
  spec is_flawless = game.blunders == 0 and not game.was_advised
  claim result == if puzzle.is_solved(game) { 1 + Int(is_in_time) + Int(is_flawless) } else { 0 }

  Feat.all.count(feat => feat.is_earned(game, puzzle))
}

// The most peaches and the fewest hearings, which may come from different games.
pub data Best { peaches: Peaches, hearings: Size }
Best is Json

// Only the judge scores, and only once the puzzle is solved.
pub fn score(court: Court) -> Best? {
  claim never panics
  claim (result is not none) == (court.role() == :judge and court.is_solved())
  claim if result is some(scored) {
    scored.peaches == earned(court.game, court.puzzle)
      and scored.hearings == court.game.evidence.hearings.size - court.puzzle.given().size
  }

  if court.role() == :king or not court.is_solved() { return none }
  Best { peaches: earned(court.game, court.puzzle), hearings: court.puzzle.burned(court.game) }
}

// The keys are the names of the trials and the riddles.
pub data Basket { scores: Map<Text, Best> = Map() }

// Players already have saves with this name, from before there were riddles.
Basket is Json { scores as "trials" }

fn key(puzzle: Puzzle) -> Str {
  match puzzle {
    :trial(_, trial) => trial.name
    :riddle(riddle) => riddle.name
  }
}

// A trial has one score, which the King is shown too.
spec fn share_a_score(one: Puzzle, other: Puzzle) -> Bool {
  one == other or (one is :trial(_, this) and other is :trial(_, that) and this == that)
}

pub fn Basket.best(self, puzzle: Puzzle) -> Best? { @scores.get(key(puzzle)) }

pub fn Basket.peaches(self, puzzle: Puzzle) -> Peaches { @best(puzzle)?.peaches else 0 }

pub fn Basket.add(edit self, puzzle: Puzzle, score: Best) {
  claim never panics
  claim @peaches(puzzle) == max(old @peaches(puzzle), score.peaches)
  claim @best(puzzle)?.hearings
    == min(old @best(puzzle)?.hearings else score.hearings, score.hearings)
  claim every other: Puzzle {
    share_a_score(other, puzzle) or @best(other) == old @best(other)
  }

  // Playing again never costs the player anything, here or elsewhere.
  claim every name, before in old @scores {
    @scores.get(name) is some(now)
      and now.peaches >= before.peaches
      and now.hearings <= before.hearings
  }

  best = @best(puzzle) else score
  @scores[key(puzzle)] = Best {
    peaches: max(best.peaches, score.peaches),
    hearings: min(best.hearings, score.hearings),
  }
}

// Where the trials open when the player comes from a riddle, and no trial has been on show yet. The
// page itself opens at `Paused.first_court`, which looks at the saved games too.
pub fn Basket.first_unscored_trial(self) -> Trial {
  Trial.all.first_where(trial => @best(:trial(:judge, trial)) is none) else :waterfall
}

// Where the riddles open, if none has been on show yet.
pub fn Basket.first_unscored_riddle(self) -> Riddle {
  Riddle.all.first_where(riddle => @best(:riddle(riddle)) is none) else :odd_one_out
}
