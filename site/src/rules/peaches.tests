import ./helpers { played, quarrel, vouch }

fn judged(trial: Trial) -> Puzzle { :trial(:judge, trial) }

fn feats(game: Game) -> List<Feat> {
  Feat.all.filter(feat => feat.is_earned(game, judged(:waterfall)))
}

test "a troop that's sorted on the last stick earns every peach" {
  var game = played(3, [quarrel(0, 1), vouch(2, 0)])
  expect earned(game, judged(:waterfall)) == 0
  _ = game.name_witness(2)
  expect earned(game, judged(:waterfall)) == 3
}

test "one hearing too many costs a peach" {
  var game = played(3, [quarrel(0, 1), vouch(2, 0), quarrel(2, 1)])
  _ = game.name_witness(2)
  expect feats(game) == [:solved, :unaided]
}

test "a blunder costs a peach, and so does advice" {
  var game = played(3, [quarrel(0, 1), vouch(2, 0)])
  if each(true, false) { _ = game.name_witness(1) } else { game.note_advice() }
  _ = game.name_witness(2)
  expect feats(game) == [:solved, :in_time]
}

test "the basket keeps the best of each figure" {
  var basket = Basket {}
  basket.add(judged(:bridge), Best { peaches: 3, hearings: 8 })
  basket.add(judged(:bridge), Best { peaches: 2, hearings: 6 })
  basket.add(judged(:bridge), Best { peaches: 1, hearings: 9 })
  expect basket.best(judged(:bridge)) == Best { peaches: 3, hearings: 6 }
  expect basket.peaches(judged(:orchard)) == 0 and basket.first_unscored_trial() == :waterfall
  basket.add(judged(:waterfall), Best { peaches: 1, hearings: 3 })
  expect basket.first_unscored_trial() == :orchard
}

test "the first unscored trial is each in its turn, and the first again once all have scores" {
  var basket = Basket {}
  for trial in Trial.all {
    expect basket.first_unscored_trial() == trial
    basket.add(judged(trial), Best { peaches: 1, hearings: 30 })
  }

  expect basket.first_unscored_trial() == :waterfall
}

test "a riddle's peaches need only a witness, and its given hearings burn no incense" {
  puzzle = Puzzle.riddle(:odd_one_out)
  (own, peaches) = each((0, 3), (1, 2))
  var game = played(5, puzzle.given() + [vouch(0, 2)][..own])
  expect earned(game, puzzle) == 0
  _ = game.name_witness(2)
  expect earned(game, puzzle) == peaches
}
