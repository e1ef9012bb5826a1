// What the player has chosen to play, and every rule of play that differs between a trial and a
// riddle. A court asks its puzzle, and only its claims spell out the two cases.
import ./foresight
import ./game { Game, sorting_takes_a_witness }
import ./gibbon { Advice }
import ./hearing { Hearing, Pair, Reply }
import ./king { Temper }
import ./riddles { Riddle }
import ./trials { Role, Trial }
import ./troop { TroopSize }

pub type Puzzle = trial(Role, Trial) | riddle(Riddle)

pub fn Puzzle.role(self) -> Role {
  if self is :trial(role, _) { role } else { :judge }
}

pub fn Puzzle.title(self) -> Str {
  match self {
    :trial(_, trial) => trial.title
    :riddle(riddle) => riddle.title
  }
}

pub fn Puzzle.size(self) -> TroopSize {
  match self {
    :trial(_, trial) => trial.size
    :riddle(riddle) => riddle.size
  }
}

pub fn Puzzle.sticks(self) -> Int {
  match self {
    :trial(_, trial) => trial.incense()
    :riddle(riddle) => riddle.sticks
  }
}

pub fn Puzzle.temper(self) -> Temper {
  if self is :trial(_, trial) { trial.temper } else { :cunning }
}

pub fn Puzzle.given(self) -> List<Hearing> {
  if self is :riddle(riddle) { riddle.given() } else { [] }
}

// The game before the player's first move.
pub fn Puzzle.start(self) -> Game {
  claim never panics
  claim result.evidence.size == @size() and @is_start(result)

  match self {
    :trial(_, trial) => Game(trial.size)
    :riddle(riddle) => riddle.start()
  }
}

pub spec fn Puzzle.is_start(self, game: Game) -> Bool {
  game.evidence.hearings == @given()
    and game.witness is none
    and game.blunders == 0
    and not game.was_advised
}

// The sticks that the game has burned, or would have if there were enough. The given hearings burn
// none.
pub fn Puzzle.burned(self, game: Game) -> Int { game.evidence.hearings.size - @given().size }

// It's negative once the judge has gone past the last stick.
pub fn Puzzle.sticks_left(self, game: Game) -> Int { @sticks() - @burned(game) }

// A trial goes on until the troop is sorted, and a riddle only until there's a witness.
pub fn Puzzle.is_solved(self, game: Game) -> Bool {
  claim if game.is_sorted() { result }

  proof sorting_takes_a_witness(game)
  if self is :riddle(_) { game.witness is not none } else { game.is_sorted() }
}

// What the King has this pair say. The seed decides his luck, which has no part in a riddle.
pub fn Puzzle.reply(self, game: Game, pair: Pair, seed: Int) -> Reply {
  proved require @burned(game) >= 0

  match self {
    :trial(_, trial) => king.reply(game.evidence, pair, trial.temper, seed)
    :riddle(_) => king.riddle_reply(game.evidence, pair, @sticks_left(game))
  }
}

pub fn Puzzle.advise(self, game: Game) -> Advice? {
  proved require @burned(game) >= 0 and not @is_solved(game)

  match self {
    :trial(_, _) => gibbon.advise(game)
    :riddle(_) => gibbon.advise_in_riddle(game, @sticks_left(game))
  }
}

// Where the win slipped away, in a riddle whose incense didn't last. A trial has no such hearing.
pub fn Puzzle.turning_point(self, game: Game) -> Hearing? {
  if self is :trial(_, _) or @sticks_left(game) >= 0 { return none }
  own = game.evidence.hearings[@given().size..]
  foresight.turning_point(@start().evidence, own, @sticks())
}

// All the trials in this one's role, or else all the riddles.
pub fn Puzzle.series(self) -> List<Puzzle> {
  match self {
    :trial(role, _) => Trial.all.map(trial => Puzzle.trial(role, trial))
    :riddle(_) => Riddle.all.map(riddle => Puzzle.riddle(riddle))
  }
}

pub fn Puzzle.next(self) -> Puzzle? {
  match self {
    :trial(role, trial) => :trial(role, try trial.next())
    :riddle(riddle) => :riddle(try riddle.next())
  }
}

// The claims about a court are worded by the functions above, and this says what those mean.
pub proof fn a_puzzle_keeps_its_own_rules(puzzle: Puzzle, game: Game) {
  claim match puzzle {
    :trial(role, trial) => puzzle.role() == role
      and puzzle.size() == trial.size
      and puzzle.temper() == trial.temper
      and puzzle.sticks_left(game) == trial.incense() - game.evidence.hearings.size
      and puzzle.given().is_empty()
      and puzzle.is_solved(game) == game.is_sorted()
    :riddle(riddle) => puzzle.role() == :judge
      and puzzle.size() == riddle.size
      and puzzle.temper() == :cunning
      and puzzle.sticks_left(game)
        == riddle.sticks + riddle.given().size - game.evidence.hearings.size
      and puzzle.given() == riddle.given()
      and puzzle.is_solved(game) == (game.witness is not none)
  }
}
