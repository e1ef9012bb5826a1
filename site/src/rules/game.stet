// One troop's trial: the hearings, the naming of a witness, and the marks that follow.
import ./evidence { Evidence, explains, nobody_starts_out_real }
import ./hearing { Hearing, Pair, are_same_two }
import ./transcript { Transcript }
import ./troop { Assignment, Monkey, TroopSize }

pub type Mark = unknown | trustworthy | exposed

pub type Game {
  pub readonly evidence: Evidence,
  pub readonly witness: Monkey? = none,
  // The number of times that the judge has named a witness who might have been a double, or taken
  // a hearing back. A save may start it at any Size, so it stops at the largest.
  pub readonly blunders: Size = 0,
  pub readonly was_advised: Bool = false,
}
  // Nothing that's said later can shake the witness.
  claim if @witness is some(witness) {
    witness < @evidence.size and @evidence.proves(witness, :real)
  }
  // Only monkeys of the troop are heard, and no two are heard together twice.
  claim every hearing in @evidence.hearings {
    hearing.pair.first < @evidence.size and hearing.pair.second < @evidence.size
  }
  claim every later, hearing in @evidence.hearings {
    every earlier in 0..later {
      not are_same_two(@evidence.hearings[earlier].pair, hearing.pair)
    }
  }

pub fn Game.new(size: TroopSize) -> Game {
  claim result.evidence.size == size and result.is_untouched()

  Game { evidence: Evidence(size) }
}

pub spec fn Game.is_untouched(self) -> Bool {
  @evidence.hearings.is_empty() and @witness is none and @blunders == 0 and not @was_advised
}

// Returns none if the transcript would break any of a Game's claims.
pub fn Game.replay(size: TroopSize, transcript: Transcript) -> Game? {
  claim never panics
  claim (result is not none) == transcript.is_possible(size)
  claim if result is some(game) {
    game.evidence.size == size and game.transcript() == transcript
  }

  var evidence = Evidence(size)
  for done, hearing in transcript.hearings {
    invariant evidence.size == size and evidence.hearings == transcript.hearings[..done]

    if max(hearing.pair.first, hearing.pair.second) >= size { return none }
    if evidence.hearing_of(hearing.pair) is not none or not evidence.allows(hearing) { return none }
    evidence.record(hearing)
  }

  (witness, blunders) = (transcript.witness, transcript.blunders)
  if witness is some(named) and (named >= size or not evidence.proves(named, :real)) { return none }
  Game { evidence, witness, blunders, was_advised: transcript.was_advised }
}

pub fn Game.transcript(self) -> Transcript {
  claim result.hearings == @evidence.hearings and result.witness == @witness
  claim result.blunders == @blunders and result.was_advised == @was_advised
  claim result.is_possible(@evidence.size)

  Transcript {
    hearings: @evidence.hearings,
    witness: @witness,
    blunders: @blunders,
    was_advised: @was_advised,
  }
}

pub fn Game.monkeys(self) -> List<Monkey> { troop.monkeys(@evidence.size) }

// Finding the first real monkey is the player's job, so none is marked trustworthy before that.
pub fn Game.mark(self, monkey: Monkey) -> Mark {
  claim (result == :trustworthy) == (@witness is not none and @evidence.proves(monkey, :real))
  claim (result == :exposed) == @evidence.proves(monkey, :double)

  if @evidence.proves(monkey, :double) { return :exposed }
  if @witness is not none and @evidence.proves(monkey, :real) { :trustworthy } else { :unknown }
}

pub fn Game.marked(self, mark: Mark) -> List<Monkey> {
  claim every monkey: Monkey {
    result.has(monkey) == (monkey < @evidence.size and @mark(monkey) == mark)
  }

  @monkeys().filter(monkey => @mark(monkey) == mark)
}

// Every monkey is marked. That solves a trial, but a riddle is solved sooner: see Puzzle.is_solved.
pub fn Game.is_sorted(self) -> Bool {
  claim result == every monkey in 0..@evidence.size { @mark(monkey) != :unknown }

  @monkeys().all(monkey => @mark(monkey) != :unknown)
}

// Some monkey is real, and it stays in doubt until there's a witness.
pub proof fn sorting_takes_a_witness(game: Game) {
  claim if game.is_sorted() { game.witness is not none }

  spec way = game.evidence.remaining[0]
  prove any monkey in 0..game.evidence.size { way.kind_of(monkey) == :real }
}

// If the first few hearings sort the troop, so do all of them, once there's a witness.
pub proof fn less_evidence_sorts_no_more(fewer: Game, more: Game) {
  require fewer.evidence.size == more.evidence.size
  require more.evidence.hearings.starts_with(fewer.evidence.hearings)
  claim if fewer.is_sorted() { more.is_sorted() or more.has_candidate() }
}

// Two monkeys of the troop may be heard together once, while there's still something to learn.
pub fn Game.may_call(self, pair: Pair) -> Bool {
  spec are_in_troop = max(pair.first, pair.second) < @evidence.size
  claim result == (are_in_troop and not @evidence.has_heard(pair) and not @is_sorted())

  pair.first < @evidence.size
    and pair.second < @evidence.size
    and @evidence.hearing_of(pair) is none
    and not @is_sorted()
}

// Returns false if the pair may not be called, or if no assignment would fit what they say.
pub fn Game.hear(edit self, hearing: Hearing) -> Bool {
  claim result == (old @may_call(hearing.pair) and old @evidence.allows(hearing))
  claim if result { @evidence.hearings == old @evidence.hearings + [hearing] }
  claim if not result { identical(self, old self) }
  claim @evidence.size == old @evidence.size
  claim @witness == old @witness and @blunders == old @blunders and @was_advised == old @was_advised

  // A mark is never taken back.
  claim every monkey: Monkey {
    old @mark(monkey) == :unknown or @mark(monkey) == old @mark(monkey)
  }

  if not @may_call(hearing.pair) or not @evidence.allows(hearing) { return false }
  @evidence.record(hearing)
  true
}

// The witness stays only if the other hearings prove it, since nobody is trusted without proof.
pub fn Game.take_back(edit self) -> Hearing {
  proved require not @evidence.hearings.is_empty()
  claim @evidence.size == old @evidence.size
  claim old @evidence.hearings == @evidence.hearings + [result]
  claim @keeps_if_proved(old @witness)
  claim @blunders == old @blunders and @was_advised == old @was_advised

  latest = @evidence.take_back()
  if @witness is some(witness) and not @evidence.proves(witness, :real) { @witness = none }
  latest
}

// Its witness is the former one if that's still proved real, and otherwise it has none.
pub spec fn Game.keeps_if_proved(self, former: Monkey?) -> Bool {
  if former is some(monkey) and @evidence.proves(monkey, :real) {
    @witness == monkey
  } else {
    @witness is none
  }
}

// Whether a monkey who would do as the witness is still waiting to be named.
pub spec fn Game.has_candidate(self) -> Bool {
  @witness is none and any monkey in 0..@evidence.size { @evidence.proves(monkey, :real) }
}

// Nobody can be proved real before the first hearing, so the page doesn't offer a witness then.
pub fn Game.seeks_witness(self) -> Bool {
  claim if @has_candidate() { result }

  // It doesn't wait for a monkey who would do, since that would be a hint.
  claim result == (@witness is none and not @evidence.hearings.is_empty())

  proof nobody_starts_out_real(@evidence)
  @witness is none and not @evidence.hearings.is_empty()
}

// A refusal comes with an assignment that fits every verdict, in which the monkey is a double.
pub type Naming = accepted | refused(Assignment)

pub fn Game.name_witness(edit self, monkey: Monkey) -> Naming {
  require monkey < @evidence.size
  claim identical(@evidence, old @evidence) and @was_advised == old @was_advised
  claim match result {
    :accepted => @witness == monkey and @blunders == old @blunders
    :refused(assignment) => explains(assignment, @evidence.size, @evidence.hearings)
      and assignment.kind_of(monkey) == :double
      and @witness == old @witness
      and @blunders == min(old @blunders + 1, Size.largest())
  }

  doubt = @evidence.remaining.first_where(assignment => assignment.kind_of(monkey) == :double)
  if doubt is some(assignment) {
    @note_blunder()
    return :refused(assignment)
  }

  @witness = monkey
  :accepted
}

// Whether these doubles, the monkey among them, would fit every verdict if there were no limit.
spec fn Game.would_hide(self, monkey: Monkey, assignment: Assignment) -> Bool {
  Int(assignment.doubles) < (1 << @evidence.size)
    and assignment.kind_of(monkey) == :double
    and every hearing in @evidence.hearings { hearing.fits(assignment) }
}

// The fewest doubles that it would take for the witness to be one. Asked of another monkey, this
// would tell whether it would do as the witness.
pub fn Game.doubles_needed(self, witness: Monkey) -> Int {
  require @witness == witness
  claim never panics
  claim any assignment: Assignment {
    @would_hide(witness, assignment) and assignment.count(:double, @evidence.size) == result
  }

  claim every assignment: Assignment {
    if @would_hide(witness, assignment) { assignment.count(:double, @evidence.size) >= result }
  }

  // So the reason that's given is a good one.
  claim result > troop.most_doubles(@evidence.size)

  // If all of them were doubles, they could have said anything.
  size = @evidence.size
  var fewest = troop.all_doubles(size)
  for doubles in 0..(1 << size) {
    invariant @would_hide(witness, fewest)

    other = Assignment { doubles: u16(doubles) }
    if other.kind_of(witness) == :double
        and @evidence.hearings.all(hearing => hearing.fits(other))
        and other.count(:double, size) < fewest.count(:double, size) {
      fewest = other
    }
  }

  // The witness is among those counted, so it isn't for lack of a double that this is ruled out.
  prove range_list(0, size)[witness] == witness
  fewest.count(:double, size)
}

pub fn Game.note_blunder(edit self) {
  claim identical(self, Game { ..old self, blunders: @blunders })
  claim @blunders == min(old @blunders + 1, Size.largest())

  @blunders.increment_capped()
}

pub fn Game.note_advice(edit self) {
  claim identical(self, Game { ..old self, was_advised: true })

  @was_advised = true
}

// Whoever the doubles really are, and whatever they've said, the marks never wrong anyone. This
// assumes only what the player is told at the start.
pub proof fn nobody_is_misjudged(game: Game, truth: Assignment, monkey: Monkey) {
  require truth.is_allowed(game.evidence.size)
  require every hearing in game.evidence.hearings {
    (first, second) = (truth.kind_of(hearing.pair.first), truth.kind_of(hearing.pair.second))
    (if first == :real { hearing.reply.first_says == second })
      and (if second == :real { hearing.reply.second_says == first })
  }

  claim if truth.kind_of(monkey) == :double {
    game.mark(monkey) != :trustworthy and game.witness != monkey
  }

  claim if truth.kind_of(monkey) == :real { game.mark(monkey) != :exposed }
}
