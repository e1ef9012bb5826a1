// The Old Gibbon's method, which is the source of all advice.
//
// He matches bands of the same size. If they vouch, they become one band of twice the size. If they
// quarrel, at least half of their members are doubles, so he sets both aside, and real monkeys are
// still the majority of the rest. Once someone is proved real, he asks that witness about the
// others.
import ./bands { Band }
import ./evidence { Evidence }
import ./game { Game }
import ./hearing { Pair }
import ./troop { Monkey, TroopSize }

pub type Advice = match_bands(Pair) | name(Monkey) | ask_witness(Pair)

pub fn Advice.is_about(self, monkey: Monkey) -> Bool {
  match self {
    :match_bands(pair) => pair.has(monkey)
    :name(witness) => witness == monkey
    :ask_witness(pair) => pair.second == monkey
  }
}

// The hearings that his method can need, when every reply goes against him.
pub fn hearings_needed(size: TroopSize) -> Int {
  if size <= 4 { 2 } else { size + troop.most_doubles(size) - 2 }
}

// He has nothing to say about a trial that's solved.
pub fn advise(game: Game) -> Advice? {
  claim if result is some(:name(monkey)) { game.evidence.proves(monkey, :real) }

  doubtful = bands.bands(game.evidence).filter(band => game.mark(band.leader()) == :unknown)
  if game.witness is some(witness) {
    largest = try doubtful.max_by(band => band.size())
    return :ask_witness(Pair { first: witness, second: largest.leader() })
  }

  if game.monkeys().first_where(monkey => game.evidence.proves(monkey, :real)) is some(monkey) {
    return :name(monkey)
  }

  :match_bands(try best_match(game.evidence, doubtful))
}

// When he's the judge, he names a witness as soon as there is one.
pub fn name_any_witness(edit game: Game) {
  if advise(game) is some(:name(monkey)) { _ = game.name_witness(monkey) }
}

pub fn next_pair(game: Game) -> Pair? {
  match try advise(game) {
    :match_bands(pair) | :ask_witness(pair) => pair
    :name(_) => none
  }
}

// If the player has followed his method, there are two equal bands that aren't set aside. Otherwise
// he takes the nearest thing.
fn best_match(evidence: Evidence, doubtful: [Band]) -> Pair? {
  aside = set_aside(evidence, doubtful)
  strangers =
    matches(doubtful).filter(((one, other)) => not bands.have_quarreled(evidence, one, other))
  (one, other) = try strangers.min_by(
    ((one, other)) => (
      Int(aside.has(one)) + Int(aside.has(other)),
      (one.size() - other.size()).abs(),
      one.size(),
    )
  )

  Pair { first: one.leader(), second: other.leader() }
}

// The bands that cancel out, two by two.
fn set_aside(evidence: Evidence, doubtful: [Band]) -> List<Band> {
  var aside = List<Band>()
  for (one, other) in matches(doubtful) {
    are_rivals = one.size() == other.size() and bands.have_quarreled(evidence, one, other)
    if are_rivals and not aside.has(one) and not aside.has(other) { aside.extend([one, other]) }
  }

  aside
}

// Every way to choose two of the bands.
fn matches(among: [Band]) -> List<(Band, Band)> {
  var all = List<(Band, Band)>()
  for place, one in among {
    for other in among[place + 1..] { all.push((one, other)) }
  }

  all
}
