// Looks ahead through every pair and every reply, to tell whether the judge is sure of proving some
// monkey real before the incense is gone.
import ./evidence { Evidence }
import ./hearing { Hearing, Pair, Reply }
import ./troop { Assignment, TroopSize }

// The sticks that are left in a riddle. They're negative once the judge has gone past the last.
pub type Sticks = Int where it <= 3

// Some monkey is real in all of these ways, or there are two after whose every reply the same holds
// with a stick less.
pub spec fn is_won_within(ways: [Assignment], size: TroopSize, sticks: Int) -> Bool {
  sticks >= 0
    and ((any monkey in 0..size {
      every way in ways { way.kind_of(monkey) == :real }
    })
      or any pair: Pair {
        pair.first < pair.second < size and every reply: Reply {
          is_won_within(fitting(ways, Hearing { pair, reply }), size, sticks - 1)
        }
      })
}

pub spec fn fitting(ways: [Assignment], hearing: Hearing) -> [Assignment] {
  ways.filter(way => hearing.fits(way))
}

// It never hurts to know more, or to have more sticks.
pub proof fn is_won_all_the_more(
  ways: [Assignment],
  fewer: [Assignment],
  size: TroopSize,
  sticks: Int,
  more: Int,
) {
  require more >= sticks and every way in fewer { ways.has(way) }
  claim if is_won_within(ways, size, sticks) { is_won_within(fewer, size, more) }

  if sticks > 0 {
    prove every hearing: Hearing {
      if is_won_within(fitting(ways, hearing), size, sticks - 1) {
        is_won_within(fitting(fewer, hearing), size, more - 1)
      }
    } by {
      is_won_all_the_more(
        fitting(ways, hearing),
        fitting(fewer, hearing),
        size,
        sticks - 1,
        more - 1,
      )
    }
  }
}

pub fn is_sure(evidence: Evidence, sticks: Sticks) -> Bool {
  claim result == is_won_within(evidence.remaining, evidence.size, sticks)

  can_win(evidence.remaining, evidence.size, sticks)
}

// Whether the win would be sure after this hearing, which burns one of the sticks.
pub fn is_sure_after(evidence: Evidence, hearing: Hearing, sticks: Sticks) -> Bool {
  claim never panics
  claim terminates
  claim result == is_won_within(fitting(evidence.remaining, hearing), evidence.size, sticks - 1)

  sticks > 0
    and can_win(evidence.remaining.filter(way => hearing.fits(way)), evidence.size, sticks - 1)
}

// Whether the win would be sure whatever these two said.
pub fn keeps_sure(evidence: Evidence, pair: Pair, sticks: Sticks) -> Bool {
  claim result == every reply: Reply {
    is_won_within(fitting(evidence.remaining, Hearing { pair, reply }), evidence.size, sticks - 1)
  }

  Reply.all.all(reply => is_sure_after(evidence, Hearing { pair, reply }, sticks))
}

// A pair that begins a quickest sure win. There's none if the win isn't sure, or needs no hearing.
pub fn best_pair(evidence: Evidence, sticks: Sticks) -> Pair? {
  claim never panics
  claim (result is none)
    == (is_won_within(evidence.remaining, evidence.size, 0)
      or not is_won_within(evidence.remaining, evidence.size, sticks))
  claim if result is some(pair) {
    pair.first < pair.second < evidence.size and keeps_sure(evidence, pair, sticks)
  }

  // Whatever they say rules something out.
  claim if result is some(pair) {
    every reply: Reply {
      any way in evidence.remaining { not Hearing { pair, reply }.fits(way) }
    }
  }

  (ways, size) = (evidence.remaining, evidence.size)
  if has_witness(ways, size) { return none }
  for later in 0..sticks {
    invariant not is_won_within(ways, size, later)

    if first_pair(ways, size, left => can_win(left, size, later)) is some(pair) {
      prove every reply: Reply {
        is_won_within(fitting(ways, Hearing { pair, reply }), size, sticks - 1)
          and any way in ways { not Hearing { pair, reply }.fits(way) }
      } by {
        spec left = fitting(ways, Hearing { pair, reply })
        prove is_won_within(left, size, later)
        is_won_all_the_more(left, left, size, later, sticks - 1)
        if ways.all(way => left.has(way)) { is_won_all_the_more(left, ways, size, later, later) }
      }

      return pair
    }
  }

  none
}

// The first of these hearings after which the win wasn't sure, if they followed that start.
pub fn turning_point(start: Evidence, hearings: [Hearing], sticks: Sticks) -> Hearing? {
  proved require sticks >= 0
  claim never panics
  claim if hearings.size > sticks { result is not none }
  claim if result is some(hearing) { is_turning_point(start, hearings, sticks, hearing) }

  for done, hearing in hearings {
    invariant every earlier in 0..done { was_sure(start, hearings[..=earlier], sticks) }

    heard = hearings[..=done]
    ways = start.remaining.filter(way => heard.all(it => it.fits(way)))
    if not can_win(ways, start.size, sticks - heard.size) { return hearing }
  }

  none
}

pub spec fn is_turning_point(
  start: Evidence,
  hearings: [Hearing],
  sticks: Int,
  hearing: Hearing,
) -> Bool {
  any place in 0..hearings.size {
    hearings[place] == hearing
      and not was_sure(start, hearings[..=place], sticks)
      and every earlier in 0..place { was_sure(start, hearings[..=earlier], sticks) }
  }
}

spec fn was_sure(start: Evidence, heard: [Hearing], sticks: Int) -> Bool {
  ways = start.remaining.filter(way => heard.all(it => it.fits(way)))
  is_won_within(ways, start.size, sticks - heard.size)
}

// Each depth has its own function, since a recursion can't be proved not to run out of stack.
fn can_win(ways: [Assignment], size: TroopSize, sticks: Sticks) -> Bool {
  claim never panics
  claim terminates
  claim result == is_won_within(ways, size, sticks)

  match sticks {
    0 => has_witness(ways, size)
    1 => wins_in_one(ways, size)
    2 => wins_in_two(ways, size)
    3 => wins_in_three(ways, size)
    else => false
  }
}

fn has_witness(ways: [Assignment], size: TroopSize) -> Bool {
  claim result == is_won_within(ways, size, 0)

  any monkey in 0..size { ways.all(way => way.kind_of(monkey) == :real) }
}

fn wins_in_one(ways: [Assignment], size: TroopSize) -> Bool {
  claim result == is_won_within(ways, size, 1)

  has_witness(ways, size) or first_pair(ways, size, left => has_witness(left, size)) is not none
}

fn wins_in_two(ways: [Assignment], size: TroopSize) -> Bool {
  claim result == is_won_within(ways, size, 2)

  has_witness(ways, size) or first_pair(ways, size, left => wins_in_one(left, size)) is not none
}

fn wins_in_three(ways: [Assignment], size: TroopSize) -> Bool {
  claim result == is_won_within(ways, size, 3)

  has_witness(ways, size) or first_pair(ways, size, left => wins_in_two(left, size)) is not none
}

// The first pair whose every reply leaves ways that are good enough.
fn first_pair(ways: [Assignment], size: TroopSize, is_good: fn([Assignment]) -> Bool) -> Pair? {
  pairs(size).first_where(pair => {
    Reply.all.all(reply => is_good(ways.filter(way => Hearing { pair, reply }.fits(way))))
  })
}

fn pairs(size: TroopSize) -> List<Pair> {
  claim every pair: Pair { result.has(pair) == (pair.first < pair.second < size) }

  var all = List<Pair>()
  for first in 0..size {
    invariant every pair: Pair {
      all.has(pair) == (pair.first < first and pair.first < pair.second < size)
    }

    spec earlier = all
    for second in first + 1..size {
      invariant every pair: Pair {
        all.has(pair) == (earlier.has(pair) or pair.first == first < pair.second < second)
      }

      all.push(Pair { first, second })
    }
  }

  all
}
