// The Old Gibbon's method for trials, and his advice in a riddle.
//
// He matches bands of the same size. If they vouch, they become one band of twice the size. If they
// quarrel, at least half of their members are doubles, so he sets both aside, and real monkeys are
// still the majority of the rest. Once someone is proved real, he asks that witness about the
// others.
import ./bands { Band }
import ./evidence { Evidence }
import ./foresight { Sticks, is_won_within }
import ./game { Game, sorting_takes_a_witness }
import ./hearing { Hearing, Pair, Reply }
import ./troop { Assignment, Monkey, TroopSize }

part proofs/gibbon

// The last two are only for riddles.
pub type Advice =
  | match_bands(Pair)
  | name(Monkey)
  | ask_witness(Pair)
  | keep_sure(Pair)
  | too_late(Pair)

pub fn Advice.is_about(self, monkey: Monkey) -> Bool {
  match self {
    :match_bands(pair) | :keep_sure(pair) | :too_late(pair) => pair.has(monkey)
    :name(witness) => witness == monkey
    :ask_witness(pair) => pair.second == monkey
  }
}

// The hearings that his method can need, when every reply goes against him.
pub fn hearings_needed(size: TroopSize) -> Int {
  if size <= 4 { 2 } else { size + troop.most_doubles(size) - 2 }
}

// The rules let these two be called, the first isn't exposed, and the second is still in doubt.
pub spec fn is_worth_hearing(game: Game, pair: Pair) -> Bool {
  game.may_call(pair) and game.mark(pair.first) != :exposed and game.mark(pair.second) == :unknown
}

// He has nothing to say about a troop that's sorted.
pub fn advise(game: Game) -> Advice? {
  claim never panics
  claim (result is none) == game.is_sorted()
  claim match result {
    some(:match_bands(pair)) =>
      game.witness is none and not game.has_candidate() and is_worth_hearing(game, pair)
    some(:ask_witness(pair)) => game.witness == pair.first and is_worth_hearing(game, pair)
    some(:name(monkey)) =>
      game.witness is none and monkey < game.evidence.size and game.evidence.proves(monkey, :real)
    some(:keep_sure(_) | :too_late(_)) => false
    none => true
  }

  doubtful = doubtful_bands(game)
  if game.witness is some(witness) {
    largest = try doubtful.max_by(band => band.size())
    proof a_witness_has_settled_all_it_heard(game, witness, largest.leader())
    return :ask_witness(Pair { first: witness, second: largest.leader() })
  }

  if game.monkeys().first_where(monkey => game.evidence.proves(monkey, :real)) is some(monkey) {
    return :name(monkey)
  }

  proof two_bands_have_not_quarreled(game, doubtful)
  :match_bands(try best_match(game, doubtful))
}

// In a riddle he looks ahead. He keeps to his method if that's sure to win, or if nothing is.
pub fn advise_in_riddle(game: Game, sticks: Sticks) -> Advice? {
  proved require game.witness is none
  claim never panics
  claim match result {
    some(:name(monkey)) => monkey < game.evidence.size and game.evidence.proves(monkey, :real)
    some(:keep_sure(pair)) => not game.has_candidate()
      and is_worth_hearing(game, pair)
      and foresight.keeps_sure(game.evidence, pair, sticks)
    some(:too_late(pair)) => advise(game) == :match_bands(pair)
      and not is_won_within(game.evidence.remaining, game.evidence.size, sticks)
    else => false
  }

  proof sorting_takes_a_witness(game)
  advice = try advise(game)
  :match_bands(usual) = advice else return advice
  if foresight.keeps_sure(game.evidence, usual, sticks) { return :keep_sure(usual) }
  if foresight.best_pair(game.evidence, sticks) is some(pair) {
    proof a_telling_pair_is_worth_hearing(game, pair)
    :keep_sure(pair)
  } else {
    :too_late(usual)
  }
}

fn doubtful_bands(game: Game) -> List<Band> {
  claim are_the_doubtful(game, result)

  all = bands.bands(game.evidence)
  prove every band in all {
    every member in band.members { game.mark(member) == game.mark(band.leader()) }
  }

  all.filter(band => game.mark(band.leader()) == :unknown)
}

// When he's the judge, he names a witness as soon as there is one.
pub fn name_any_witness(edit game: Game) {
  claim never panics
  claim identical(game.evidence, old game.evidence)
  claim game.blunders == old game.blunders and game.was_advised == old game.was_advised
  claim old game.witness is none or game.witness == old game.witness
  claim not game.has_candidate()

  if advise(game) is some(:name(monkey)) { _ = game.name_witness(monkey) }
}

pub fn next_pair(game: Game) -> Pair? {
  claim if result is some(pair) { is_worth_hearing(game, pair) }
  claim (result is none) == (game.is_sorted() or game.has_candidate())

  match try advise(game) {
    :match_bands(pair) | :ask_witness(pair) => pair
    else => none
  }
}

// If the player has followed his method, there are two equal bands that aren't set aside. Otherwise
// he takes the nearest thing.
fn best_match(game: Game, doubtful: [Band]) -> Pair? {
  proved require are_the_doubtful(game, doubtful)
  claim never panics
  claim if result is some(pair) { is_worth_hearing(game, pair) }
  claim if result is none { have_all_quarreled(game.evidence, doubtful) }

  evidence = game.evidence
  aside = set_aside(evidence, doubtful)
  strangers =
    matches(doubtful).filter(((one, other)) => not bands.have_quarreled(evidence, one, other))
  (one, other) = try strangers.min_by(
    ((one, other)) => (
      Int(aside.has(one)) + Int(aside.has(other)),
      (one.size() - other.size()).abs(),
      one.size(),
    )
  )

  proof strangers_may_be_called(game, doubtful, one, other)
  Pair { first: one.leader(), second: other.leader() }
}

// The bands that cancel out, two by two.
fn set_aside(evidence: Evidence, doubtful: [Band]) -> List<Band> {
  var aside = List<Band>()
  for (one, other) in matches(doubtful) {
    are_rivals = one.size() == other.size() and bands.have_quarreled(evidence, one, other)
    if are_rivals and not aside.has(one) and not aside.has(other) { aside.extend([one, other]) }
  }

  aside
}

// Every way to choose two of the bands.
fn matches(among: [Band]) -> List<(Band, Band)> {
  claim every (one, other) in result {
    any later in 0..among.size { among[later] == other and among[..later].has(one) }
  }

  claim has_matches_of(result, among, among.size)

  var all = List<(Band, Band)>()
  for place, one in among {
    for other in among[place + 1..] { all.push((one, other)) }
  }

  all
}
