// A trial or a riddle as it's played: the game, who has been called, and what's on stage.
import ./foresight
import ./game { Game, Naming, less_evidence_sorts_no_more }
import ./gibbon { Advice }
import ./hearing { Hearing, Pair, Reply, are_same_two }
import ./king
import ./puzzle { Puzzle }
import ./transcript { Transcript }
import ./trials { Role }
import ./troop { Monkey }

pub type Court {
  pub readonly puzzle: Puzzle,
  pub readonly game: Game,
  // The monkey who has been called, and is waiting for a partner.
  pub readonly called: Monkey? = none,
  // The hearing that's being acted out. It only enters the game when it's over, so that nothing on
  // the page gives the verdicts away early.
  pub readonly on_stage: Hearing? = none,
}
  claim @game.evidence.size == @puzzle.size()
  claim if @called is some(monkey) { may_press(@puzzle, @game, monkey) and @on_stage is none }
  claim if @on_stage is some(hearing) {
    @game.may_call(hearing.pair)
      and @game.evidence.allows(hearing)
      and may_be_said(@puzzle, hearing.reply)
      and not @puzzle.is_solved(@game)
  }
  claim may_be_heard(@puzzle, @game.evidence.hearings)
  // Nobody is heard in a riddle once it has its witness.
  claim if @puzzle is :riddle(_) and @game.witness is not none {
    @called is none and @on_stage is none
  }
  // The Old Gibbon never keeps the King waiting, and never blunders.
  claim if @puzzle.role() == :king { not @game.has_candidate() and @game.blunders == 0 }

spec fn may_press(puzzle: Puzzle, game: Game, monkey: Monkey) -> Bool {
  puzzle.role() == :judge
    and monkey < game.evidence.size
    and game.mark(monkey) != :exposed
    and not puzzle.is_solved(game)
}

// The judge only ever hears a slip from a careless King.
spec fn may_be_said(puzzle: Puzzle, reply: Reply) -> Bool {
  puzzle.role() == :king or puzzle.temper() == :careless or not reply.is_slip()
}

// The given hearings come first, and they may have slips.
spec fn may_be_heard(puzzle: Puzzle, hearings: [Hearing]) -> Bool {
  hearings.starts_with(puzzle.given()) and every place in puzzle.given().size..hearings.size {
    may_be_said(puzzle, hearings[place].reply)
  }
}

pub fn Court.new(puzzle: Puzzle) -> Court {
  claim result.puzzle == puzzle and result.is_untouched()

  game = puzzle.start()
  prove if puzzle.role() == :king { not game.seeks_witness() }
  Court { puzzle, game }
}

pub spec fn Court.is_untouched(self) -> Bool {
  @puzzle.is_start(@game) and @called is none and @on_stage is none
}

pub fn Court.role(self) -> Role { @puzzle.role() }

pub fn Court.is_solved(self) -> Bool { @puzzle.is_solved(@game) }

// Such a game isn't discarded unless the player says so.
pub fn Court.has_much_to_lose(self) -> Bool {
  claim result == match @puzzle {
    :trial(_, _) => @game.evidence.hearings.size >= 3
      and any monkey in 0..@game.evidence.size { @game.mark(monkey) == :unknown }
    :riddle(riddle) =>
      @game.evidence.hearings.size >= riddle.given().size + 3 and @game.witness is none
  }

  not @is_solved() and @puzzle.burned(@game) >= 3
}

// Where the win slipped away is kept back until the end.
pub fn Court.turning_point(self) -> Hearing? {
  spec is_late = @game.evidence.hearings.size > @puzzle.given().size + @puzzle.sticks()
  claim never panics
  claim (result is not none) == (@puzzle is :riddle(_) and @game.witness is not none and is_late)
  claim if result is some(hearing) {
    foresight.is_turning_point(
      @puzzle.start().evidence,
      @game.evidence.hearings[@puzzle.given().size..],
      @puzzle.sticks(),
      hearing,
    )
  }

  if @is_solved() { @puzzle.turning_point(@game) } else { none }
}

// The transcript is possible, and has no slip or blunder that this puzzle rules out.
pub spec fn could_give(puzzle: Puzzle, transcript: Transcript) -> Bool {
  transcript.is_possible(puzzle.size())
    and may_be_heard(puzzle, transcript.hearings)
    and (puzzle.role() == :judge or transcript.blunders == 0)
}

// The hearing on stage counts as heard, so that leaving can neither lose it nor undo it.
pub fn Court.transcript(self) -> Transcript {
  claim never panics
  claim could_give(@puzzle, result)
  claim result.hearings == match @on_stage {
    none => @game.evidence.hearings
    some(hearing) => @game.evidence.hearings + [hearing]
  }

  claim result.blunders == @game.blunders and result.was_advised == @game.was_advised
  claim if @role() == :judge { result.witness == @game.witness }

  @settled().game.transcript()
}

// The court as it will be once any hearing on stage has ended.
fn Court.settled(self) -> Court {
  var settled = copy self
  _ = settled.end_hearing()
  settled
}

// This is the court that gave the transcript, with nobody called or on stage.
pub fn Court.resume(puzzle: Puzzle, transcript: Transcript) -> Court? {
  claim never panics
  claim (result is not none) == could_give(puzzle, transcript)
  claim if result is some(court) { court.puzzle == puzzle and court.follows(transcript) }

  if not transcript.hearings.starts_with(puzzle.given()) { return none }
  own = transcript.hearings[puzzle.given().size..]
  var game = try Game.replay(puzzle.size(), transcript)
  if puzzle.role() == :king {
    if game.blunders > 0 { return none }
    gibbon.name_any_witness(edit game)
  } else if puzzle.temper() != :careless and own.any(it => it.reply.is_slip()) {
    return none
  }

  Court { puzzle, game }
}

// It has just what the transcript says, except that the Old Gibbon may have named a witness.
pub spec fn Court.follows(self, transcript: Transcript) -> Bool {
  @game.evidence.hearings == transcript.hearings
    and (@game.witness == transcript.witness or (@role() == :king and transcript.witness is none))
    and @game.blunders == transcript.blunders
    and @game.was_advised == transcript.was_advised
    and @called is none
    and @on_stage is none
}

// The witness judges everyone else, so it steps forward without being asked.
pub fn Court.call_witness(edit self) {
  claim never panics
  claim identical(self, Court { ..old self, called: @called })
  claim @called is none or @called == @game.witness

  is_needed = @role() == :judge and @on_stage is none and not @is_solved()
  @called = if is_needed { @game.witness } else { none }
}

pub fn Court.is_callable(self, monkey: Monkey) -> Bool {
  claim result == may_press(@puzzle, @game, monkey)

  @role() == :judge
    and monkey < @puzzle.size()
    and @game.mark(monkey) != :exposed
    and not @is_solved()
}

fn Court.are_trusted(self, pair: Pair) -> Bool {
  @game.mark(pair.first) == :trustworthy and @game.mark(pair.second) == :trustworthy
}

// What came of pressing a monkey. If it only stepped forward or back, it has `moved`.
pub type Call = ignored | moved | repeated(Hearing) | staged(Hearing)

// The judge has pressed a monkey. If that begins a hearing, the seed decides the King's luck.
pub fn Court.call(edit self, monkey: Monkey, seed: Int) -> Call {
  claim never panics
  claim identical(self, Court { ..old self, called: @called, on_stage: @on_stage })
  claim (result == :ignored) == (old @on_stage is not none or not old @is_callable(monkey))
  claim match result {
    :ignored => identical(self, old self)
    :moved =>
      @on_stage is none and @called == (if old @called == monkey { none } else { some(monkey) })
    :repeated(earlier) => @on_stage is none
      and @game.evidence.hearings.has(earlier)
      and old @called is some(first)
      and are_same_two(earlier.pair, Pair { first, second: monkey })
    :staged(hearing) => @on_stage == hearing
      and old @called == hearing.pair.first
      and monkey == hearing.pair.second
      and hearing.reply == match @puzzle {
        :trial(_, trial) => king.reply(@game.evidence, hearing.pair, trial.temper, seed)
        :riddle(_) => king.riddle_reply(@game.evidence, hearing.pair, @puzzle.sticks_left(@game))
      }
  }

  // A second monkey is always heard with the first, unless they're both trusted.
  claim if result != :ignored and old @called is some(first) and first != monkey {
    (result == :moved) == (@game.mark(first) == :trustworthy and @game.mark(monkey) == :trustworthy)
  }

  if @on_stage is not none or not @is_callable(monkey) { return :ignored }
  match @called {
    some(first) if first == monkey => @called = none
    some(first) if not @are_trusted(Pair { first, second: monkey }) =>
      return @begin_hearing(Pair { first, second: monkey }, seed)
    // Two who are both trusted have nothing to tell, so the second takes the first one's place.
    else => @called = monkey
  }

  :moved
}

fn Court.begin_hearing(edit self, pair: Pair, seed: Int) -> Call {
  proved require @is_callable(pair.first) and @is_callable(pair.second) and @on_stage is none

  if @game.evidence.hearing_of(pair) is some(earlier) {
    @call_witness()
    return :repeated(earlier)
  }

  hearing = Hearing { pair, reply: @puzzle.reply(@game, pair, seed) }
  @called = none
  @on_stage = hearing
  :staged(hearing)
}

// The pair whom the Old Gibbon has called, when the player is the King.
pub fn Court.summoned(self) -> Pair? {
  claim never panics
  claim (result is not none) == (@role() == :king and not @game.is_sorted())
  claim if result is some(pair) { @game.may_call(pair) }

  if @role() == :king { gibbon.next_pair(@game) } else { none }
}

// The player, as the King, has chosen a reply. Returns the hearing, if it could be true.
pub fn Court.dictate(edit self, reply: Reply) -> Hearing? {
  claim never panics
  claim (result is not none)
    == (old @on_stage is none
      and old @summoned() is some(pair)
      and @game.evidence.allows(Hearing { pair, reply }))
  claim match result {
    none => identical(self, old self)
    some(hearing) => @role() == :king
      and hearing.reply == reply
      and old @summoned() == hearing.pair
      and identical(self, Court { ..old self, on_stage: hearing })
  }

  hearing = Hearing { pair: try @summoned(), reply }
  if @on_stage is not none or not @game.evidence.allows(hearing) { return none }
  @on_stage = hearing
  hearing
}

// Writes down just what was said on stage, and returns it.
pub fn Court.end_hearing(edit self) -> Hearing? {
  claim never panics
  claim result == old @on_stage and @on_stage is none
  claim @puzzle == old @puzzle
  claim match result {
    none => identical(self, old self)
    some(hearing) => @game.evidence.hearings == old @game.evidence.hearings + [hearing]
  }

  claim @game.blunders == old @game.blunders and @game.was_advised == old @game.was_advised
  claim if @role() == :judge { @game.witness == old @game.witness }

  // No monkey gives itself away by stepping forward.
  claim result is none or @called is none or @called == @game.witness

  hearing = try @on_stage
  @on_stage = none
  if not @game.hear(hearing) { never }
  if @puzzle.role() == :king { gibbon.name_any_witness(edit @game) }
  @call_witness()
  hearing
}

// A hearing on stage counts even if it will sort the troop, or this would give its verdicts away.
pub fn Court.may_take_back(self) -> Bool {
  spec has_own_hearing = @transcript().hearings.size > @puzzle.given().size
  claim result == (has_own_hearing and not @is_solved())

  not @is_solved() and (@on_stage is not none or @puzzle.burned(@game) > 0)
}

// Takes back the latest hearing, which may be on stage, and returns it. If the one on stage would
// solve the game, it's left there to be ended as usual.
pub fn Court.take_back(edit self) -> Hearing? {
  claim never panics
  claim @puzzle == old @puzzle
  claim (result is not none) == (old @may_take_back() and not old @settled().is_solved())
  claim match result {
    none => identical(self, old self)
    some(hearing) => old @transcript().hearings == @game.evidence.hearings + [hearing]
      and @on_stage is none
      and not @is_solved()
      and @game.may_call(hearing.pair)
  }

  // Whatever it does, at most one hearing goes, and never a given one.
  claim (old @transcript().hearings).starts_with(@transcript().hearings)
  claim @transcript().hearings.size
    >= max(old @transcript().hearings.size - 1, @puzzle.given().size)

  // It's a blunder for the judge, and forgives nothing.
  claim @game.was_advised == old @game.was_advised
  claim if result is not none and @role() == :judge {
    @game.blunders == min(old @game.blunders + 1, Size.largest())
      and @game.keeps_if_proved(old @game.witness)
      and @called == @game.witness
  }

  settled = @settled()
  if not settled.may_take_back() { return none }
  spec before = settled.game
  var game = settled.game
  hearing = game.take_back()
  match @role() {
    :judge => game.note_blunder()
    :king => gibbon.name_any_witness(edit game)
  }

  proof less_evidence_sorts_no_more(game, before)
  self = Court { puzzle: @puzzle, game }
  @call_witness()
  hearing
}

// The judge names the monkey who has been called. Returns none if it isn't the time for that.
pub fn Court.name_witness(edit self) -> Naming? {
  claim never panics
  claim @puzzle == old @puzzle and @on_stage == old @on_stage
  claim identical(@game.evidence, old @game.evidence) and @game.was_advised == old @game.was_advised
  claim (result is none) == (old @called is none or not old @game.seeks_witness())
  claim match result {
    none => identical(self, old self)
    some(:accepted) => @game.witness == old @called and @game.blunders == old @game.blunders
    some(:refused(assignment)) => @game.witness is none
      and @called is none
      and @game.blunders == min(old @game.blunders + 1, Size.largest())
      and @game.evidence.remaining.has(assignment)
      and old @called is some(monkey)
      and assignment.kind_of(monkey) == :double
  }

  monkey = try @called
  if not @game.seeks_witness() { return none }
  @called = none
  naming = @game.name_witness(monkey)
  @call_witness()
  naming
}

// Advice always costs the judge its peach. The monkey whom it names, or the witness, steps forward.
pub fn Court.ask_advice(edit self) -> Advice? {
  claim never panics
  claim @puzzle == old @puzzle and @on_stage == old @on_stage
  claim identical(@game.evidence, old @game.evidence)
  claim @game.witness == old @game.witness and @game.blunders == old @game.blunders
  claim (result is none) == (@role() == :king or @on_stage is not none or @is_solved())
  claim if result is none {
    identical(self, old self)
  } else {
    @game.was_advised
      and result == match @puzzle {
        :trial(_, _) => gibbon.advise(old @game)
        :riddle(_) => gibbon.advise_in_riddle(old @game, @puzzle.sticks_left(@game))
      }
  }

  if @role() == :king or @on_stage is not none or @is_solved() { return none }
  advice = try @puzzle.advise(@game)
  @game.note_advice()
  @called = if advice is :name(monkey) { monkey } else { @game.witness }
  advice
}
