// Why the Old Gibbon always has advice, and why it can always be followed.
part of gibbon

// These bands hold all the monkeys who are in doubt and no others, and share none.
spec fn are_the_doubtful(game: Game, doubtful: [Band]) -> Bool {
  (every monkey: Monkey {
    (monkey < game.evidence.size and game.mark(monkey) == :unknown)
      == any band in doubtful { band.members.has(monkey) }
  })
    and (every band in doubtful {
      bands.is_of_one_kind(game.evidence, band) and bands.is_whole(game.evidence, band)
    })
    and bands.are_apart(doubtful)
}

// Each of the first `count` bands is matched with all that come after it.
spec fn has_matches_of(found: [(Band, Band)], among: [Band], count: Int) -> Bool {
  every earlier in 0..count {
    every later in earlier + 1..among.size { found.has((among[earlier], among[later])) }
  }
}

spec fn have_all_quarreled(evidence: Evidence, among: [Band]) -> Bool {
  every later in 0..among.size {
    every earlier in 0..later { bands.have_quarreled(evidence, among[earlier], among[later]) }
  }
}

// A real monkey's verdict leaves no doubt, so a monkey who's in doubt hasn't met the witness.
proof fn a_witness_has_settled_all_it_heard(game: Game, witness: Monkey, monkey: Monkey) {
  require game.witness == witness and monkey < game.evidence.size and game.mark(monkey) == :unknown
  claim monkey != witness and game.may_call(Pair { first: witness, second: monkey })
}

// If their leaders had vouched, they'd be one band, and a slip would have exposed one of them.
proof fn strangers_may_be_called(game: Game, doubtful: [Band], one: Band, other: Band) {
  require are_the_doubtful(game, doubtful)
  require any later in 0..doubtful.size { doubtful[later] == other and doubtful[..later].has(one) }
  require not bands.have_quarreled(game.evidence, one, other)
  claim one.leader() != other.leader()
  claim is_worth_hearing(game, Pair { first: one.leader(), second: other.leader() })
}

// Take a monkey who's real in one assignment and a double in another. Two majorities overlap, so
// some other monkey is real in both. Those two aren't in the same band, and since both may be real,
// their bands haven't quarreled.
proof fn two_bands_have_not_quarreled(game: Game, doubtful: [Band]) {
  require are_the_doubtful(game, doubtful)
  require every monkey in 0..game.evidence.size { not game.evidence.proves(monkey, :real) }
  claim not have_all_quarreled(game.evidence, doubtful)

  evidence = game.evidence
  one = evidence.remaining[0]
  wavering = real_in_both(evidence.size, one, one)
  prove not evidence.proves(wavering, :real)
  if evidence.remaining.first_where(it => it.kind_of(wavering) == :double) is some(other) {
    steady = real_in_both(evidence.size, one, other)
    prove game.mark(wavering) == :unknown and game.mark(steady) == :unknown
    if doubtful.find_where(band => band.members.has(wavering)) is some(here)
        and doubtful.find_where(band => band.members.has(steady)) is some(there) {
      // In the other assignment, the wavering monkey's band is all doubles,
      prove other.kind_of(doubtful[here].leader()) == :double

      // and the steady one's is all real.
      prove other.kind_of(doubtful[there].leader()) == :real
      prove here != there
      real_bands_have_not_quarreled(evidence, one, doubtful[here], doubtful[there])
      real_bands_have_not_quarreled(evidence, one, doubtful[there], doubtful[here])
    }
  }
}

spec fn real_in_both(size: TroopSize, one: Assignment, other: Assignment) -> Monkey {
  require one.is_allowed(size) and other.is_allowed(size)
  claim result < size and one.kind_of(result) == :real and other.kind_of(result) == :real

  everyone = range_list(0, size)
  proof counts_overlap(everyone, it => one.kind_of(it) == :real, it => other.kind_of(it) == :real)
  everyone.first_where(it => one.kind_of(it) == :real and other.kind_of(it) == :real) else 0
}

proof fn real_bands_have_not_quarreled(
  evidence: Evidence,
  assignment: Assignment,
  one: Band,
  other: Band,
) {
  require evidence.remaining.has(assignment)
  require every member in one.members { assignment.kind_of(member) == :real }
  claim if (every member in other.members {
    assignment.kind_of(member) == :real and not one.members.has(member)
  }) {
    not bands.have_quarreled(evidence, one, other)
  }
}

// Two who have been heard could say the same again, and two with a double among them could quarrel.
// Neither would rule anything out.
proof fn a_telling_pair_is_worth_hearing(game: Game, pair: Pair) {
  require game.witness is none and not game.is_sorted()
  require max(pair.first, pair.second) < game.evidence.size
  require every reply: Reply {
    any way in game.evidence.remaining { not Hearing { pair, reply }.fits(way) }
  }

  claim is_worth_hearing(game, pair)
}
