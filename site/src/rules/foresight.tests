import ./game { Game }
import ./helpers { after, pair, quarrel, vouch }
import ./plain { callable_pairs, is_winnable, keeps_the_win, proved_real }
import ./troop { Monkey }

// It's a known result that where k may be doubles, it takes 2k hearings, less one for each 1 among
// the binary digits of k.
test "a fresh troop takes as many hearings as it's known to" {
  (size, needed): (TroopSize, Int) = each((3, 1), (4, 1), (5, 3), (6, 3))
  expect is_sure(Evidence(size), needed) and not is_sure(Evidence(size), needed - 1)
  expect not is_sure(Evidence(7), 3)
}

test "a witness who's proved only past the last stick is too late" {
  evidence = after(3, [quarrel(0, 1)])
  expect is_sure(evidence, 0) and not is_sure(evidence, -1)
  expect is_sure_after(evidence, vouch(0, 2), 1) and not is_sure_after(evidence, vouch(0, 2), 0)
}

test "the best pair wastes no stick, even when there's one to spare" {
  expect best_pair(after(7, [quarrel(0, 1), quarrel(2, 3)]), each(1, 2, 3)) == pair(4, 5)
}

type SmallTroop = Int where 3 <= it <= 9

test "looking ahead agrees with playing every game out" (
  size: SmallTroop,
  said: [(Monkey, Monkey, Reply); 4],
) {
  set_time_limit(120s)
  var game = Game(size)
  for (first, second, reply) in said {
    if first % size == second % size { continue }
    _ = game.hear(Hearing { pair: pair(first % size, second % size), reply })
    for sticks in 0..=2 {
      expect is_sure(game.evidence, sticks) == is_winnable(game, sticks)
      match best_pair(game.evidence, sticks) {
        some(best) => expect callable_pairs(game).has(best) and keeps_the_win(game, best, sticks)
        none => expect not proved_real(game).is_empty() or not is_winnable(game, sticks)
      }
    }
  }
}
