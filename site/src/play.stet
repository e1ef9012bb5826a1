// The page's state, and everything that the player can do to it.
import ./rules/game { Game }
import ./rules/trials { Trial }

pub var trial = Trial.waterfall
pub var game = Game(Trial.waterfall.size)

// The trials that the player has left, so that each can be taken up where it was.
var paused = Map<Trial, Game>()

pub fn open(chosen: Trial) {
  @paused[@trial] = @game
  @trial = chosen
  @game = @paused.get(chosen) else Game(chosen.size)
}
