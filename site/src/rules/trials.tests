test "the troops grow by two, and the incense by three" {
  expect Trial.all.map(trial => trial.size) == [3, 5, 7, 9, 11, 13, 15]
  expect Trial.all.map(trial => trial.incense()) == [2, 5, 8, 11, 14, 17, 20]
  expect Trial.waterfall.next() == :orchard and Trial.heaven.next() is none
}
