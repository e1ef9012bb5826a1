import ./helpers { after, pair, played, quarrel, vouch }
import ./plain { callable_pairs, is_winnable, with_hearing }
import ./riddles { Riddle }
import ./troop { Monkey, TroopSize }

fn replies_given(evidence: Evidence, called: Pair, temper: Temper) -> List<Reply> {
  Reply.all.filter(wanted => any seed in 0..100 { reply(evidence, called, temper, seed) == wanted })
}

test "only a careless King lets a double give itself away" {
  expect replies_given(Evidence(7), pair(0, 1), :careless) == Reply.all
  expect replies_given(Evidence(7), pair(0, 1), :playful) == [:both_vouch, :both_accuse]
}

// Whether each reply comes up about that often, over so many seeds.
fn has_odds(temper: Temper, evidence: Evidence, called: Pair, odds: [Int]) -> Bool {
  draws = 3000
  given = List.filled_by(draws, seed => reply(evidence, called, temper, seed))
  Reply.all.all(wanted => {
    expected = draws * odds[Int(wanted)] / odds.sum()
    (given.count(it => it == wanted) - expected).abs() <= expected / 7
  })
}

test "a reply is as likely as the assignments that fit it are many" {
  // Of these 9 assignments, 5 fit a friendship and 4 a quarrel. Each of the pair is a double in 2.
  evidence = after(5, [quarrel(0, 1)])
  expect has_odds(:careless, evidence, pair(2, 3), [5, 4, 2, 2])

  // Among three, only the third monkey's being the double lets a pair vouch.
  expect has_odds(:playful, Evidence(3), pair(0, 1), [1, 2, 0, 0])
}

test "each holder has just its own number of tickets" {
  expect List.filled_by(6, ticket => holder_of(ticket, [2, 0, 3, 1])) == [0, 0, 2, 2, 2, 3]
}

test "a cunning King keeps the most assignments" {
  // Of the 15 assignments, 9 fit a quarrel and 7 fit a friendship.
  expect replies_given(Evidence(5), pair(0, 1), :cunning) == [:both_accuse]

  // Of those 9, only 4 fit a second quarrel, and 5 fit a friendship.
  expect replies_given(after(5, [quarrel(0, 1)]), pair(2, 3), :cunning) == [:both_vouch]
}

test "two proved monkeys vouch for each other, whatever the King's temper" (temper: Temper) {
  expect replies_given(after(5, [vouch(0, 1), vouch(1, 2)]), pair(0, 2), temper) == [:both_vouch]
}

test "the King always has a reply" (
  size: TroopSize,
  temper: Temper,
  calls: List<(Monkey, Monkey, Int)>,
) {
  var evidence = Evidence(size)
  for (first, second, seed) in calls {
    if first % size == second % size { continue }
    called = pair(first % size, second % size)
    hearing = Hearing { pair: called, reply: reply(evidence, called, temper, seed) }
    expect evidence.left_after(hearing) > 0
    evidence.record(hearing)
  }
}

test "in a riddle the King gives up a way to keep the judge from winning, unless it's too late" {
  evidence = after(11, Riddle.two_tangles.given())
  expect evidence.left_after(vouch(1, 8)) == 11 and evidence.left_after(quarrel(1, 8)) == 10
  expect riddle_reply(evidence, pair(1, 8), 1) == :both_accuse
  expect riddle_reply(evidence, pair(1, 8), 0) == :both_vouch
}

test "the King answers every first pair of every riddle as the plain model does" {
  set_time_limit(120s)
  riddle = each(Riddle.all)
  game = played(riddle.size, riddle.given())
  for called in callable_pairs(game) {
    all = game.evidence.possible_replies(called)
    harsh = all.filter(it => not is_winnable(with_hearing(game, called, it), riddle.sticks - 1))
    among = if harsh.is_empty() { all } else { harsh }
    expect riddle_reply(game.evidence, called, riddle.sticks)
      == among.max_by(it => with_hearing(game, called, it).evidence.remaining.size)
  }
}
