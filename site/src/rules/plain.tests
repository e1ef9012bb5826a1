// A slow, plain model of looking ahead. It plays whole games, and shares no code with foresight.
import ./game { Game }
import ./hearing { Hearing, Pair, Reply }
import ./troop { Monkey }

// Each pair that the judge may call and that would be heard, once.
pub fn callable_pairs(game: Game) -> List<Pair> {
  present = game.marked(:unknown)
  var pairs = List<Pair>()
  for place, first in present {
    for second in present[place + 1..] { pairs.push(Pair { first, second }) }
  }

  pairs.filter(pair => game.may_call(pair))
}

pub fn proved_real(game: Game) -> List<Monkey> {
  game.monkeys().filter(monkey => game.evidence.proves(monkey, :real))
}

pub fn with_hearing(game: Game, pair: Pair, reply: Reply) -> Game {
  var next = copy game
  expect next.hear(Hearing { pair, reply })
  next
}

pub fn is_winnable(game: Game, sticks: Int) -> Bool {
  if sticks < 0 { return false }
  if not proved_real(game).is_empty() { return true }
  sticks > 0 and callable_pairs(game).any(pair => keeps_the_win(game, pair, sticks))
}

pub fn keeps_the_win(game: Game, pair: Pair, sticks: Int) -> Bool {
  replies = game.evidence.possible_replies(pair)
  replies.all(reply => is_winnable(with_hearing(game, pair, reply), sticks - 1))
}
