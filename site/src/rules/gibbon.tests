import ./hearing { Hearing }
import ./helpers { pair, played, quarrel, vouch }
import ./king
import ./plain { callable_pairs, with_hearing }
import ./riddles { Riddle }

test "the Old Gibbon pairs up single monkeys before he matches bands" {
  expect advise(played(9, [vouch(0, 1), vouch(2, 3)])) == :match_bands(pair(4, 5))
}

test "the Old Gibbon leaves a quarreling pair aside" {
  game = played(7, [vouch(0, 1), quarrel(2, 3), vouch(4, 5)])
  expect advise(game) == :match_bands(pair(0, 4))
}

test "the Old Gibbon names a witness as soon as there is one, and then asks about the largest band" {
  var game = played(7, [quarrel(0, 1), vouch(2, 3), vouch(4, 5), quarrel(2, 4)])
  expect advise(game) == :name(6)
  _ = game.name_witness(6)
  expect advise(game) == :ask_witness(pair(6, 2))
}

// Follows his advice as far as the next hearing, and returns the pair that he calls.
fn next_call(edit game: Game) -> Pair? {
  name_any_witness(edit game)
  expect game.blunders == 0
  next_pair(game)
}

// The replies decide whom he calls, so no two of his games have the same transcript.
fn transcript(game: Game) -> Text {
  game.evidence.hearings.map(hearing => "{Int(hearing.reply)}").join("")
}

// Two positions have the same shape if they differ only in the monkeys' names. The bands stay in
// their order, since that's how he breaks a tie.
fn shape(game: Game) -> Text {
  doubtful = bands.bands(game.evidence).filter(band => game.mark(band.leader()) == :unknown)
  rows = doubtful.map(band => {
    rivals =
      doubtful.map(other => other != band and bands.have_quarreled(game.evidence, band, other))
    "{band.size()}{rivals.map(is_rival => if is_rival { "x" } else { "." }).join("")}"
  })

  "{game.marked(:trustworthy).size} {game.marked(:exposed).size} {rows.join(" ")}"
}

// Tries every reply at every turn, but only once for positions that have the same key.
fn worst_case(take start: Game, key: fn(Game) -> Text, edit known: Map<Text, Int>) -> Int {
  var game = start
  called = next_call(edit game) else {
    expect game.is_sorted()
    return 0
  }

  if known.get(key(game)) is some(worst) { return worst }
  var worst = 0
  for reply in game.evidence.possible_replies(called) {
    var next = copy game
    expect next.hear(Hearing { pair: called, reply })
    worst = max(worst, 1 + worst_case(next, key, edit known))
  }

  known[key(game)] = worst
  worst
}

test "the Old Gibbon's worst case is just what he says, in every game of up to nine monkeys" {
  set_time_limit(120s)
  for size in 3..=9 {
    var known = Map<Text, Int>()
    expect worst_case(Game(size), transcript, edit known) == hearings_needed(size)
  }
}

test "the Old Gibbon's worst case is just what he says, in every shape of game at every size" {
  set_time_limit(120s)
  for size in 3..=15 {
    var known = Map<Text, Int>()
    expect worst_case(Game(size), shape, edit known) == hearings_needed(size)
  }
}

test "the Old Gibbon can finish any trial that a player has begun" (
  size: TroopSize,
  calls: List<(Monkey, Monkey, Int)>,
  temper: king.Temper,
) {
  set_time_limit(120s)
  var game = Game(size)
  for (first, second, seed) in calls {
    if first % size == second % size { continue }
    called = pair(first % size, second % size)
    _ = game.hear(Hearing { pair: called, reply: king.reply(game.evidence, called, temper, seed) })
  }

  while next_call(edit game) is some(called) {
    reply = king.reply(game.evidence, called, temper, game.evidence.hearings.size)
    expect game.hear(Hearing { pair: called, reply })
  }

  expect game.is_sorted()
}

// Follows him through every reply, and returns the most hearings that it takes.
fn longest_riddle(game: Game, sticks: Int) -> Int {
  match advise_in_riddle(game, sticks) {
    some(:name(monkey)) => {
      expect game.evidence.proves(monkey, :real)
      0
    }
    some(:keep_sure(called)) => {
      expect callable_pairs(game).has(called)
      replies = game.evidence.possible_replies(called)
      lengths = replies.map(it => longest_riddle(with_hearing(game, called, it), sticks - 1))
      1 + (lengths.max() else panic("no reply is possible"))
    }
    else => panic("he has lost the riddle")
  }
}

test "following the Old Gibbon wins every riddle within its sticks, whatever is said" {
  riddle = each(Riddle.all)
  expect longest_riddle(played(riddle.size, riddle.given()), riddle.sticks) == riddle.sticks
}

test "once a riddle's win isn't sure, the Old Gibbon says so and goes back to his method" {
  game = played(10, Riddle.two_bands_and_a_quarrel.given() + [vouch(0, 6)])
  expect advise(game) == :match_bands(pair(7, 8))
  expect advise_in_riddle(game, each(1, 0, -1)) == :too_late(pair(7, 8))
}

test "the Old Gibbon names a monkey who's proved real, even past a riddle's last stick" {
  expect advise_in_riddle(played(5, Riddle.odd_one_out.given() + [vouch(0, 2)]), -1) == :name(0)
}
