// The riddles are checked against the plain model, and not against the page's own foresight.
import ./game { Game }
import ./gibbon
import ./helpers { played }
import ./plain { callable_pairs, is_winnable, keeps_the_win, proved_real }

fn start(riddle: Riddle) -> Game { played(riddle.size, riddle.given()) }

fn sure_pairs(riddle: Riddle) -> List<(Monkey, Monkey)> {
  game = start(riddle)
  sure = callable_pairs(game).filter(pair => keeps_the_win(game, pair, riddle.sticks))
  sure.map(pair => (pair.first, pair.second))
}

test "there are fourteen riddles, with odd and even troops, and the sticks grow from none to three" {
  sticks = Riddle.all.map(riddle => riddle.sticks)
  expect sticks == [0, 0, 0, 0, 1, 1, 1, 1, 1, 2, 2, 2, 3, 3]
  expect Riddle.all.count(riddle => riddle.size % 2 == 0) == 5
  expect Set.of(Riddle.all.map(riddle => riddle.title)).size == 14
  expect Riddle.odd_one_out.next() == :no_room_for_two and Riddle.kings_last_hair.next() is none
}

test "a riddle's sticks are exactly the fewest that are sure to be enough" {
  set_time_limit(120s)
  riddle = each(Riddle.all)
  expect is_winnable(start(riddle), riddle.sticks)
  expect not is_winnable(start(riddle), riddle.sticks - 1)
}

test "at most a quarter of the first guesses are right" {
  set_time_limit(120s)
  riddle = each(Riddle.all)
  if riddle.sticks == 0 {
    expect 4 * proved_real(start(riddle)).size <= riddle.size
  } else {
    expect 4 * sure_pairs(riddle).size <= callable_pairs(start(riddle)).size
  }
}

test "the Old Gibbon's method for trials would lose five riddles at once" {
  set_time_limit(120s)
  lost = Riddle.all.filter(riddle => {
    game = start(riddle)
    gibbon.next_pair(game) is some(pair) and not keeps_the_win(game, pair, riddle.sticks)
  })

  expect lost
    == [:three_corners, :two_tangles, :strangers_for_bait, :three_less_one, :kings_last_hair]
}

test "just eight of the 48 pairs keep the win in Two Tangles" {
  expect callable_pairs(start(:two_tangles)).size == 48
  expect sure_pairs(:two_tangles)
    == [(2, 8), (2, 9), (2, 10), (3, 8), (3, 9), (3, 10), (8, 10), (9, 10)]
}
