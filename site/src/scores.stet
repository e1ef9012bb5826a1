// The best score at each trial and riddle, which is saved in the browser.
import storage
import ./rules/court { Court }
import ./rules/peaches { Basket }
import ./rules/puzzle { Puzzle }
import ./rules/trials { Trial }
import ./saved_games

live slot = storage.slot("peaches", Basket {})
pub live basket = @slot.value

// It does nothing unless the judge has solved this game, and collecting twice does no harm.
pub fn collect_peaches(court: Court) {
  score = peaches.score(court) else return
  @slot.change(it => it.add(court.puzzle, score))
}

// The page may have been closed during any trial's last hearing, before that could be announced.
task collect_missed_peaches {
  for trial in Trial.all {
    puzzle = Puzzle.trial(:judge, trial)
    if saved_games.paused.left_at(puzzle) is not none {
      collect_peaches(saved_games.paused.resume(puzzle))
    }
  }
}
