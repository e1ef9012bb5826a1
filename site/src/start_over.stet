// Start over, and the question that it asks before it discards a long game.
import widgets/dialog
import ./play
import ./rules/court { Court }
import ./saved_games

// If the tab was behind, the player hasn't seen the game that's now on show, so only a yes will do.
pub fn request(was_behind: Bool) {
  if not was_behind or play.court.has_much_to_lose() { discard_if_sure() }
}

pub fn withdraw_question() { discard_if_sure.stop() }

action discard_if_sure() {
  skip if running

  if play.court.has_much_to_lose() {
    is_sure = await dialog.confirm(
      if play.is_riddle { "Start this riddle over?" } else { "Start this trial over?" },
      detail: "{play.burned} hearings would be lost.",
      accept: "Discard the game",
      decline: "Keep playing",
      is_destructive: true,
    )

    // The tab may have slept while the question was open.
    if saved_games.catch_up() or not is_sure { return }
  }

  discard_game()
}

fn discard_game() {
  play.take_up(Court(play.puzzle))
  saved_games.save(play.court)
}
