// Everything that has been said so far, and each assignment that still fits it.
import ./hearing { Hearing, Pair, Reply, are_same_two }
import ./troop { Assignment, Kind, Monkey, TroopSize }

pub type Evidence {
  pub readonly size: TroopSize,
  pub readonly hearings: List<Hearing>,
  pub readonly remaining: List<Assignment>,
}
  // Some assignment always fits every verdict.
  claim not @remaining.is_empty()
  // The list has all those that fit and no others, once each, so its size is their number.
  claim every assignment: Assignment {
    @remaining.has(assignment) == explains(assignment, @size, @hearings)
  }
  claim troop.are_distinct(@remaining)

// Whether a troop with these doubles could have given these verdicts.
pub spec fn explains(assignment: Assignment, size: TroopSize, hearings: [Hearing]) -> Bool {
  assignment.is_allowed(size) and every hearing in hearings { hearing.fits(assignment) }
}

pub fn Evidence.new(size: TroopSize) -> Evidence {
  claim result.size == size and result.hearings.is_empty()

  Evidence { size, hearings: [], remaining: troop.assignments(size) }
}

// The number of assignments that would remain after this hearing.
pub fn Evidence.left_after(self, hearing: Hearing) -> Int {
  claim (result > 0) == @allows(hearing)

  @remaining.count(assignment => hearing.fits(assignment))
}

pub fn Evidence.allows(self, hearing: Hearing) -> Bool {
  claim result == any assignment in @remaining { hearing.fits(assignment) }

  @remaining.any(assignment => hearing.fits(assignment))
}

// The replies that this pair could give. There's always one, since both could tell the truth.
pub fn Evidence.possible_replies(self, pair: Pair) -> List<Reply> {
  claim every reply: Reply { result.has(reply) == @allows(Hearing { pair, reply }) }
  claim not result.is_empty()

  Reply.all.filter(reply => @allows(Hearing { pair, reply }))
}

pub fn Evidence.record(edit self, hearing: Hearing) {
  proved require @allows(hearing)
  claim @size == old @size and @hearings == old @hearings + [hearing]
  claim @remaining.size == old @left_after(hearing)

  @hearings.push(hearing)
  @remaining = @remaining.filter(assignment => hearing.fits(assignment))
}

// Strikes out the latest hearing, which brings back the assignments that it alone ruled out.
pub fn Evidence.take_back(edit self) -> Hearing {
  proved require not @hearings.is_empty()
  claim @size == old @size and old @hearings == @hearings + [result]

  latest = @hearings.remove(@hearings.size - 1)
  @remaining =
    troop.assignments(@size).filter(assignment => @hearings.all(it => it.fits(assignment)))
  latest
}

// Whether the monkey is of this kind however the doubles are hiding.
pub fn Evidence.proves(self, monkey: Monkey, kind: Kind) -> Bool {
  claim result == every assignment: Assignment {
    if explains(assignment, @size, @hearings) { assignment.kind_of(monkey) == kind }
  }

  @remaining.all(assignment => assignment.kind_of(monkey) == kind)
}

// Before the first hearing, any monkey might be the only double.
pub proof fn nobody_starts_out_real(evidence: Evidence) {
  claim if evidence.hearings.is_empty() {
    every monkey in 0..evidence.size { not evidence.proves(monkey, :real) }
  }

  if evidence.hearings.is_empty() {
    prove every monkey in 0..evidence.size { not evidence.proves(monkey, :real) } by {
      troop.one_double_is_allowed(evidence.size, monkey)
    }
  }
}

pub spec fn Evidence.has_heard(self, pair: Pair) -> Bool {
  any hearing in @hearings { are_same_two(hearing.pair, pair) }
}

// The earlier hearing of these two, whichever of them was called first.
pub fn Evidence.hearing_of(self, pair: Pair) -> Hearing? {
  claim match result {
    none => not @has_heard(pair)
    some(earlier) => @hearings.has(earlier) and are_same_two(earlier.pair, pair)
  }

  @hearings.first_where(hearing => hearing.pair.has(pair.first) and hearing.pair.has(pair.second))
}
