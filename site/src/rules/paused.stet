// Each game as the player left it, so that it can be taken up there, even after a reload.
import json { Json }
import ./court { Court, could_give }
import ./peaches { Basket }
import ./puzzle { Puzzle }
import ./riddles { Riddle }
import ./transcript { Transcript }
import ./trials { Role, Trial }

pub data Paused {
  trials: Map<(Role, Trial), Transcript> = Map(),
  riddles: Map<Riddle, Transcript> = Map(),
  // The game of the latest move, which may have solved it.
  latest: Puzzle? = none,
}

// What's written to the browser. Players already have saves with these names, so they stay, though
// `games` has only the trials, and the last two hold the latest game even if it's finished.
pub data Written {
  games: Map<(Role, Trial), Transcript> = Map(),
  riddles: Map<Riddle, Transcript> = Map(),
  unfinished: (Role, Trial)? = none,
  unfinished_riddle: Riddle? = none,
}

Written is Json

pub Paused is StandIn {
  fn stand_in(self) -> Written {
    Written {
      games: @trials,
      riddles: @riddles,
      unfinished: if @latest is some(:trial(role, trial)) { (role, trial) } else { none },
      unfinished_riddle: if @latest is some(:riddle(riddle)) { riddle } else { none },
    }
  }

  fn from_stand_in(take written: Written) -> Paused? {
    latest: Puzzle? = match (written.unfinished, written.unfinished_riddle) {
      (some((role, trial)), _) => :trial(role, trial)
      (none, some(riddle)) => :riddle(riddle)
      (none, none) => none
    }

    Paused { trials: written.games, riddles: written.riddles, latest }
  }
}

pub proof fn the_written_form_loses_nothing(paused: Paused) {
  claim Paused.from_stand_in(paused.stand_in()) is some(read) and identical(read, paused)
}

pub fn Paused.left_at(self, puzzle: Puzzle) -> Transcript? {
  match puzzle {
    :trial(role, trial) => @trials.get((role, trial))
    :riddle(riddle) => @riddles.get(riddle)
  }
}

pub fn Paused.keep(edit self, court: Court) {
  claim never panics
  claim @left_at(court.puzzle) == court.transcript()
  claim every other: Puzzle {
    other == court.puzzle or @left_at(other) == old @left_at(other)
  }

  claim @latest == court.puzzle

  @latest = court.puzzle
  match court.puzzle {
    :trial(role, trial) => @trials[(role, trial)] = court.transcript()
    :riddle(riddle) => @riddles[riddle] = court.transcript()
  }
}

// Returns the court that was left at this puzzle. If there's none, or its transcript has been
// damaged, it's a new one.
pub fn Paused.resume(self, puzzle: Puzzle) -> Court {
  claim never panics
  claim if @left_at(puzzle) is some(left) and could_give(puzzle, left) {
    result.follows(left)
  } else {
    result.is_untouched()
  }

  // A court never changes its role, so the judge can't take over lies that the player chose.
  claim result.puzzle == puzzle

  left = @left_at(puzzle) else return Court(puzzle)
  Court.resume(puzzle, left) else Court(puzzle)
}

// The game that the page opens at. Unlike `Basket.first_unscored_trial`, this also passes over a
// trial whose saved game is solved, since its peaches may not have been collected yet.
pub fn Paused.first_court(self, basket: Basket) -> Court {
  spec are_all_solved = every trial: Trial { @has_solved(trial, basket) }
  claim never panics
  claim if @latest is some(latest) and not @resume(latest).is_solved() {
    result.puzzle == latest
  } else {
    result.puzzle is :trial(:judge, opened)
      and (are_all_solved or not @has_solved(opened, basket))
      and every trial: Trial { Int(trial) >= Int(opened) or @has_solved(trial, basket) }
  }

  // Nobody is met by an old card while there's a trial left to solve.
  claim if result.is_solved() { are_all_solved }

  if @latest is some(latest) {
    court = @resume(latest)
    if not court.is_solved() { return court }
  }

  unsolved = Trial.all.first_where(trial => {
    puzzle = Puzzle.trial(:judge, trial)
    basket.best(puzzle) is none and not @resume(puzzle).is_solved()
  })

  @resume(:trial(:judge, unsolved else :waterfall))
}

// A trial that was left during its last hearing is solved, though it has no score yet.
spec fn Paused.has_solved(self, trial: Trial, basket: Basket) -> Bool {
  basket.best(:trial(:judge, trial)) is not none or @resume(:trial(:judge, trial)).is_solved()
}

// However far a game has got, no hearing of it is lost, and no blunder or advice is forgotten.
pub proof fn nothing_is_lost(paused: Paused, court: Court) {
  require paused.left_at(court.puzzle) == court.transcript()

  spec resumed = paused.resume(court.puzzle).game
  claim resumed.evidence.hearings.starts_with(court.game.evidence.hearings)
  claim if court.on_stage is some(hearing) { resumed.evidence.hearings.last() == hearing }
  claim resumed.blunders == court.game.blunders and resumed.was_advised == court.game.was_advised
  claim if court.role() == :judge { resumed.witness == court.game.witness }
}
