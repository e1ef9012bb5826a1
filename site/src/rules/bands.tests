import ./helpers { after, heard, quarrel, vouch }

test "a band is everyone who's joined by vouching, however indirectly" {
  evidence = after(7, [vouch(5, 6), vouch(1, 3), quarrel(0, 2), vouch(6, 3)])
  expect bands(evidence).map(band => band.members) == [[0], [1, 3, 5, 6], [2], [4]]
}

test "a band takes in nobody else, even a monkey who's proved to be of its kind" {
  evidence = after(5, [vouch(0, 1), vouch(1, 2), heard(0, 3, :first_accuses), quarrel(4, 2)])
  expect evidence.proves(3, :double) and evidence.proves(4, :double)
  expect bands(evidence).map(band => band.members) == [[0, 1, 2], [3], [4]]
}

test "two monkeys form a band only if both of them vouch" {
  expect bands(after(5, [heard(0, 1, :first_accuses)])).size == 5
}

test "a quarrel between two members is one between their bands" {
  evidence = after(7, [vouch(0, 1), vouch(2, 3), quarrel(3, 1)])
  found = bands(evidence)
  expect have_quarreled(evidence, found[0], found[1])
  expect not have_quarreled(evidence, found[0], found[2])
}

test "a band keeps its seniority as others are founded, and passes it on when it joins a younger" {
  founded = [vouch(5, 6), quarrel(0, 4), vouch(0, 1), vouch(2, 3)]
  evidence = after(9, founded[..] + [vouch(1, 6), vouch(7, 3)])
  expect bands(evidence).map(band => band.members) == [[0, 1, 5, 6], [2, 3, 7], [4], [8]]
  expect bands(evidence).map(band => seniority(evidence, band)) == [some(0), some(2), none, none]
}
