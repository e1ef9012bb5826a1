// Short ways for tests to write hearings.
import ./evidence { Evidence }
import ./game { Game }
import ./hearing { Hearing, Pair, Reply }
import ./troop { Monkey, TroopSize }

pub fn pair(first: Monkey, second: Monkey) -> Pair { Pair { first, second } }

pub fn heard(first: Monkey, second: Monkey, reply: Reply) -> Hearing {
  Hearing { pair: pair(first, second), reply }
}

pub fn vouch(first: Monkey, second: Monkey) -> Hearing { heard(first, second, :both_vouch) }

pub fn quarrel(first: Monkey, second: Monkey) -> Hearing { heard(first, second, :both_accuse) }

pub fn after(size: TroopSize, hearings: [Hearing]) -> Evidence {
  var evidence = Evidence(size)
  for hearing in hearings {
    if not evidence.allows(hearing) { panic("no assignment fits the test's hearings") }
    evidence.record(hearing)
  }

  evidence
}

pub fn played(size: TroopSize, hearings: [Hearing]) -> Game {
  var game = Game(size)
  for hearing in hearings { expect game.hear(hearing) }

  game
}
