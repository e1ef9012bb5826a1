// The games that are saved in the browser. Every tab shares them, which keeps the tabs in step.
import storage
import ./play
import ./rules/court { Court }
import ./rules/paused { Paused }
import ./start_over

// The key is from before there were riddles, which are saved under it too.
live slot = storage.slot("trials", Paused {}, on.outside_change: follow_other_tab())
pub live paused = @slot.value

pub fn save(court: Court) { @slot.change(it => it.keep(court)) }

// A tab that was asleep may have missed another tab's hearings and blunders, and those count too.
// Returns whether that has changed the game on show.
pub fn catch_up() -> Bool {
  shown = play.court.transcript()

  // If the save has changed, the slot runs `follow_other_tab` before this call returns.
  @slot.read_again()
  play.court.transcript() != shown
}

// Without this, a move here would be saved over all that another tab has added to the same game.
fn follow_other_tab() {
  latest = @paused.resume(play.puzzle)
  if latest.transcript() == play.court.transcript() { return }

  // Any question was about the game as it stood, so a yes to it mustn't discard this one.
  start_over.withdraw_question()
  play.take_up(latest)
}
