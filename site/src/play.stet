// The game on show, and everything that the player can do to it.
import storage
import widgets/dialog
import ./narration { News }
import ./rules/court { Court }
import ./rules/hearing { Hearing, Reply }
import ./rules/paused { Paused }
import ./rules/peaches { Basket }
import ./rules/puzzle { Puzzle }
import ./rules/riddles { Riddle }
import ./rules/trials { Role, Trial }
import ./rules/troop { Monkey }
import ./tunes

// The King already knows what will be said, so he needs less time to read it.
table hearing_time(player: Role) -> Duration {
  :judge => 2600ms
  :king  => 1500ms
}

live saved = storage.slot("peaches", Basket {})
pub live basket = @saved.value

live paused = storage.slot("trials", Paused {}, on.outside_change: follow_other_tab())

pub var court = @paused.value.first_court(@basket)
pub var news = News.opening

// Going between the trials and the riddles comes back to the one that was last on show.
var latest_trial: Trial? = none
var latest_riddle: Riddle? = none

pub live puzzle = @court.puzzle
pub live role = @court.role()
pub live is_riddle = @puzzle is :riddle(_)
pub live game = @court.game
pub live burned = @puzzle.burned(@game)
pub live is_solved = @court.is_solved()
pub live called = @court.called
pub live on_stage = @court.on_stage
pub live summoned = @court.summoned()
pub live may_take_back = @court.may_take_back()
pub live turning_point = @court.turning_point()

task begin {
  // The page may have been closed during any trial's last hearing.
  for trial in Trial.all {
    left = Puzzle.trial(:judge, trial)
    if @paused.value.left_at(left) is not none { collect_peaches(@paused.value.resume(left)) }
  }

  // The first court needs its witness called, like any other.
  take_up(@court)
}

pub type Press =
  | open(Puzzle)
  | start_over
  | click(Monkey)
  | call(Monkey)
  | name_witness
  | ask_advice
  | take_back
  | dictate(Reply)

// Every press comes through here, so that it acts on the game as it stands in any tab.
pub fn press(pressed: Press) {
  was_behind = catch_up()
  match pressed {
    :open(next) => open(next)
    :start_over => start_over(was_behind)
    :click(monkey) => click(monkey)
    :call(monkey) => call(monkey)
    :name_witness => name_witness()
    :ask_advice => ask_advice()
    :take_back => take_back()
    // In a newer game, the reply would be put in the mouths of another pair.
    :dictate(reply) => if not was_behind { dictate(reply) }
  }
}

fn open(next: Puzzle) {
  end_hearing()
  take_up(@paused.value.resume(next))
}

pub fn open_trials(next_role: Role) {
  press(:open(:trial(next_role, @latest_trial else @basket.first_unscored_trial())))
}

pub fn open_riddles() {
  press(:open(:riddle(@latest_riddle else @basket.first_unscored_riddle())))
}

fn start_over(was_behind: Bool) {
  // The hearing on stage may be the one that wins the peaches.
  end_hearing()

  // A game that the player hasn't seen is only discarded by a yes.
  if not was_behind or @court.has_much_to_lose() { discard_if_sure() }
}

// A tab that was asleep may have missed another tab's hearings and blunders, and those count too.
// Returns whether that has changed the game on show.
fn catch_up() -> ignorable Bool {
  shown = @court.transcript()

  // If the save has changed, the slot runs `follow_other_tab` before this returns.
  @paused.read_again()
  @court.transcript() != shown
}

action discard_if_sure() {
  skip if running

  if @court.has_much_to_lose() {
    is_sure = await dialog.confirm(
      if @is_riddle { "Start this riddle over?" } else { "Start this trial over?" },
      detail: "{@burned} hearings would be lost.",
      accept: "Discard the game",
      decline: "Keep playing",
      is_destructive: true,
    )
    if catch_up() or not is_sure { return }
  }

  discard_game()
}

fn discard_game() {
  take_up(Court(@puzzle))
  save_game()
}

// Without this, a move here would be saved over all that another tab has added to the same game.
fn follow_other_tab() {
  latest = @paused.value.resume(@puzzle)
  if latest.transcript() == @court.transcript() { return }

  // Any question was about the game as it stood, so a yes to it mustn't discard this one.
  discard_if_sure.stop()
  take_up(latest)
}

fn take_up(next: Court) {
  @court = next
  @court.call_witness()
  match @puzzle {
    :trial(_, trial) => @latest_trial = trial
    :riddle(riddle) => @latest_riddle = riddle
  }

  announce(:opening)
}

// All news comes through here, so a solved game gets its peaches however it came to be on show.
fn announce(latest: News) {
  @news = latest
  tunes.play_news(latest, @is_solved)
  collect_peaches(@court)
}

// This follows every press that changes the transcript.
fn save_game() {
  current = copy @court
  @paused.change(it => it.keep(current))
}

// The player has clicked or tapped a monkey. A speaker isn't called, in case it's a double click.
fn click(monkey: Monkey) {
  if @on_stage is some(hearing) and hearing.pair.has(monkey) { end_hearing() } else { call(monkey) }
}

// Calling a monkey cuts any hearing short, so nobody has to wait for one.
fn call(monkey: Monkey) {
  end_hearing()
  outcome = @court.call(monkey, Random.below(1 << 30))
  if outcome != :ignored { tunes.play_call() }
  match outcome {
    :ignored | :moved => {}
    :repeated(earlier) => announce(:repeated(earlier))
    :staged(hearing) => act_out(hearing)
  }
}

pub fn is_callable(monkey: Monkey) -> Bool { @court.is_callable(monkey) }

fn name_witness() {
  monkey = @called else return
  before = copy @game
  naming = @court.name_witness() else return
  save_game()
  match naming {
    :accepted => announce(:named(monkey, narration.findings(before, @game)))
    :refused(assignment) => announce(:refused(monkey, assignment))
  }
}

fn collect_peaches(played: Court) {
  score = peaches.score(played) else return
  solved = played.puzzle
  @saved.change(it => it.add(solved, score))
}

fn ask_advice() {
  end_hearing()
  advice = @court.ask_advice() else return
  save_game()
  announce(:advised(advice))
}

fn take_back() {
  former = @game.witness
  if @court.take_back() is some(hearing) {
    save_game()
    announce(:taken_back(hearing.pair, if @game.witness is none { former } else { none }))
  } else {
    // Any hearing that's still on stage is the one that sorts the troop.
    end_hearing()
  }
}

// The player, as the King, has chosen a reply.
fn dictate(reply: Reply) {
  if @court.dictate(reply) is some(hearing) { act_out(hearing) }
}

// The court has just put this hearing on stage. It's saved now and not when it ends, so a timer
// that runs late, in a tab that was asleep, can't save over a newer game.
fn act_out(hearing: Hearing) {
  save_game()
  tunes.play_verdicts(hearing)
}

task time_hearing {
  run while @on_stage is not none
  restart on @on_stage

  await sleep(hearing_time(@role))
  end_hearing()
}

fn end_hearing() {
  before = copy @game
  hearing = @court.end_hearing() else return
  announce(:heard(hearing, narration.findings(before, @game)))
}
