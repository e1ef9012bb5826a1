// The peaches that a trial earns, and the best that the player has done at each.
import json { Json }
import ./court { Court }
import ./game { Game }
import ./trials { Trial }

pub type Peaches = Int where 0 <= it <= 3

// Each is worth one peach.
pub table Feat | title: Str {
  sorted       | "Sorted the troop"
  in_time      | "Made the incense last"
  unaided      | "Had no blunder or advice"
}

pub fn Feat.is_earned(self, game: Game, trial: Trial) -> Bool {
  game.is_solved() and match self {
    :sorted => true
    :in_time => game.evidence.hearings.size <= trial.incense()
    :unaided => is_unaided(game)
  }
}

pub fn is_unaided(game: Game) -> Bool { game.blunders == 0 and not game.was_advised }

pub fn earned(game: Game, trial: Trial) -> Peaches {
  spec is_in_time = game.evidence.hearings.size <= trial.incense()
  spec is_flawless = game.blunders == 0 and not game.was_advised
  claim result == if game.is_solved() { 1 + Int(is_in_time) + Int(is_flawless) } else { 0 }

  Feat.all.count(feat => feat.is_earned(game, trial))
}

// The most peaches and the fewest hearings, which may come from different games.
pub data Best { peaches: Peaches, hearings: Size }
Best is Json

// Only the judge scores, and only once the troop is sorted.
pub fn score(court: Court) -> Best? {
  claim never panics
  claim (result is not none) == (court.role == :judge and court.game.is_solved())
  claim if result is some(scored) {
    scored.peaches == earned(court.game, court.trial)
      and scored.hearings == court.game.evidence.hearings.size
  }

  if court.role == :king or not court.game.is_solved() { return none }
  Best { peaches: earned(court.game, court.trial), hearings: court.game.evidence.hearings.size }
}

// The keys are the trials' names.
pub data Basket { trials: Map<Text, Best> = Map() }
Basket is Json

pub fn Basket.best(self, trial: Trial) -> Best? { @trials.get(trial.name) }

pub fn Basket.peaches(self, trial: Trial) -> Peaches { @best(trial)?.peaches else 0 }

pub fn Basket.add(edit self, trial: Trial, score: Best) {
  claim never panics
  claim @peaches(trial) == max(old @peaches(trial), score.peaches)
  claim @best(trial)?.hearings
    == min(old @best(trial)?.hearings else score.hearings, score.hearings)
  claim every other: Trial { other == trial or @best(other) == old @best(other) }

  // Playing again never costs the player anything, at this trial or another.
  claim every name, before in old @trials {
    @trials.get(name) is some(now)
      and now.peaches >= before.peaches
      and now.hearings <= before.hearings
  }

  best = @best(trial) else score
  @trials[trial.name] = Best {
    peaches: max(best.peaches, score.peaches),
    hearings: min(best.hearings, score.hearings),
  }
}

pub fn Basket.first_unsolved(self) -> Trial {
  Trial.all.first_where(trial => @best(trial) is none) else :waterfall
}
