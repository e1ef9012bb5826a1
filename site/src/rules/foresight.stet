// Looks ahead through every pair and every reply, to tell whether the judge is sure of proving some
// monkey real before the incense is gone. The work grows steeply, and is meant for a few sticks.
import ./evidence { Evidence }
import ./hearing { Hearing, Pair, Reply }
import ./troop { Assignment, TroopSize }

// Some monkey is real in all of these ways, or there's a pair after whose every reply the win is
// sure with a stick less. The sticks are negative once the judge has gone past the last.
pub spec fn is_won_within(ways: [Assignment], size: TroopSize, sticks: Int) -> Bool {
  sticks >= 0
    and ((any monkey in 0..size {
      every way in ways { way.kind_of(monkey) == :real }
    })
      or any pair: Pair {
        max(pair.first, pair.second) < size and every reply: Reply {
          is_won_within(ways.filter(way => Hearing { pair, reply }.fits(way)), size, sticks - 1)
        }
      })
}

pub fn is_sure(evidence: Evidence, sticks: Int) -> Bool {
  claim result == is_won_within(evidence.remaining, evidence.size, sticks)

  can_win(evidence.remaining, evidence.size, sticks)
}

// Whether the win would be sure after this hearing, which burns one of the sticks.
pub fn is_sure_after(evidence: Evidence, hearing: Hearing, sticks: Int) -> Bool {
  can_win_after(evidence.remaining, evidence.size, hearing, sticks)
}

// Whether the win would be sure whatever these two said.
pub fn keeps_sure(evidence: Evidence, pair: Pair, sticks: Int) -> Bool {
  Reply.all.all(reply => is_sure_after(evidence, Hearing { pair, reply }, sticks))
}

// A pair that begins a quickest sure win. There's none if the win isn't sure, or needs no hearing.
pub fn best_pair(evidence: Evidence, sticks: Int) -> Pair? {
  if has_witness(evidence.remaining, evidence.size) { return none }
  for burned in 1..=sticks {
    if sure_pair(evidence.remaining, evidence.size, burned) is some(pair) { return pair }
  }

  none
}

// The first of these hearings after which the win wasn't sure, if they followed that start.
pub fn turning_point(start: Evidence, hearings: [Hearing], sticks: Int) -> Hearing? {
  for done, hearing in hearings {
    ways = start.remaining.filter(way => hearings[..=done].all(it => it.fits(way)))
    if not can_win(ways, start.size, sticks - done - 1) { return hearing }
  }

  none
}

fn can_win(ways: [Assignment], size: TroopSize, sticks: Int) -> Bool {
  if sticks < 0 { return false }
  has_witness(ways, size) or (sticks > 0 and sure_pair(ways, size, sticks) is not none)
}

fn can_win_after(ways: [Assignment], size: TroopSize, hearing: Hearing, sticks: Int) -> Bool {
  sticks > 0 and can_win(ways.filter(way => hearing.fits(way)), size, sticks - 1)
}

fn sure_pair(ways: [Assignment], size: TroopSize, sticks: Int) -> Pair? {
  for first in 0..size {
    for second in first + 1..size {
      pair = Pair { first, second }
      if Reply.all.all(reply => can_win_after(ways, size, Hearing { pair, reply }, sticks)) {
        return pair
      }
    }
  }

  none
}

fn has_witness(ways: [Assignment], size: TroopSize) -> Bool {
  any monkey in 0..size { ways.all(way => way.kind_of(monkey) == :real) }
}
