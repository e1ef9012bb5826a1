// The game on show, and everything that the player can do to it.
import ./narration { News }
import ./rules/court { Court }
import ./rules/hearing { Hearing, Reply }
import ./rules/puzzle { Puzzle }
import ./rules/riddles { Riddle }
import ./rules/trials { Role, Trial }
import ./rules/troop { Monkey }
import ./saved_games
import ./scores
import ./start_over
import ./tunes

// The King already knows what will be said, so he needs less time to read it.
table hearing_time(player: Role) -> Duration {
  :judge => 2600ms
  :king  => 1500ms
}

pub var court = saved_games.paused.first_court(scores.basket)
pub var news = News.opening

// Going between the trials and the riddles comes back to the one that was last on show.
var latest_trial: Trial? = none
var latest_riddle: Riddle? = none

pub live puzzle = @court.puzzle
pub live role = @court.role()
pub live is_riddle = @puzzle is :riddle(_)
pub live game = @court.game
pub live burned = @puzzle.burned(@game)
pub live is_solved = @court.is_solved()
pub live called = @court.called
pub live on_stage = @court.on_stage
pub live summoned = @court.summoned()
pub live may_take_back = @court.may_take_back()
pub live turning_point = @court.turning_point()

pub fn is_callable(monkey: Monkey) -> Bool { @court.is_callable(monkey) }

// The first court needs its witness called, like any other.
task begin { take_up(@court) }

pub type Press =
  | open(Puzzle)
  | start_over
  | click(Monkey)
  | call(Monkey)
  | name_witness
  | ask_advice
  | take_back
  | dictate(Reply)

// Every press comes through here, so that it acts on the game as it stands in any tab.
pub fn press(pressed: Press) {
  was_behind = saved_games.catch_up()
  match pressed {
    :open(next) => open(next)
    :start_over => {
      // The hearing on stage may be the one that wins the peaches.
      end_hearing()
      start_over.request(was_behind)
    }
    :click(monkey) => click(monkey)
    :call(monkey) => call(monkey)
    :name_witness => name_witness()
    :ask_advice => ask_advice()
    :take_back => take_back()
    // In a newer game, the reply would be put in the mouths of another pair.
    :dictate(reply) => if not was_behind { dictate(reply) }
  }
}

pub fn open_trials(next_role: Role) {
  press(:open(:trial(next_role, @latest_trial else scores.basket.first_unscored_trial())))
}

pub fn open_riddles() {
  press(:open(:riddle(@latest_riddle else scores.basket.first_unscored_riddle())))
}

fn open(next: Puzzle) {
  end_hearing()
  take_up(saved_games.paused.resume(next))
}

// Puts this court on show, in place of the one that's there.
pub fn take_up(next: Court) {
  @court = next
  @court.call_witness()
  match @puzzle {
    :trial(_, trial) => @latest_trial = trial
    :riddle(riddle) => @latest_riddle = riddle
  }

  announce(:opening)
}

// All news comes through here, so a solved game gets its peaches however it came to be on show.
fn announce(latest: News) {
  @news = latest
  tunes.play_news(latest, @is_solved)
  scores.collect_peaches(@court)
}

// The player has clicked or tapped a monkey. A speaker isn't called, in case it's a double click.
fn click(monkey: Monkey) {
  if @on_stage is some(hearing) and hearing.pair.has(monkey) { end_hearing() } else { call(monkey) }
}

// Calling a monkey cuts any hearing short, so nobody has to wait for one.
fn call(monkey: Monkey) {
  end_hearing()
  outcome = @court.call(monkey, Random.below(1 << 30))
  if outcome != :ignored { tunes.play_call() }
  match outcome {
    :ignored | :moved => {}
    :repeated(earlier) => announce(:repeated(earlier))
    :staged(hearing) => act_out(hearing)
  }
}

fn name_witness() {
  monkey = @called else return
  before = copy @game
  naming = @court.name_witness() else return
  saved_games.save(@court)
  match naming {
    :accepted => announce(:named(monkey, narration.findings(before, @game)))
    :refused(assignment) => announce(:refused(monkey, assignment))
  }
}

fn ask_advice() {
  end_hearing()
  advice = @court.ask_advice() else return
  saved_games.save(@court)
  announce(:advised(advice))
}

fn take_back() {
  former = @game.witness
  if @court.take_back() is some(hearing) {
    saved_games.save(@court)
    announce(:taken_back(hearing.pair, if @game.witness is none { former } else { none }))
  } else {
    // Any hearing that's still on stage is the one that sorts the troop.
    end_hearing()
  }
}

// The player, as the King, has chosen a reply.
fn dictate(reply: Reply) {
  if @court.dictate(reply) is some(hearing) { act_out(hearing) }
}

// The court has just put this hearing on stage. It's saved now and not when it ends, so that a
// timer that runs late, in a tab that was asleep, can't save over a newer game.
fn act_out(hearing: Hearing) {
  saved_games.save(@court)
  tunes.play_verdicts(hearing)
}

task time_hearing {
  run while @on_stage is not none
  restart on @on_stage

  await sleep(hearing_time(@role))
  end_hearing()
}

fn end_hearing() {
  before = copy @game
  hearing = @court.end_hearing() else return
  announce(:heard(hearing, narration.findings(before, @game)))
}
