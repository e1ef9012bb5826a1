// The page's state, and everything that the player can do to it.
import storage
import ./narration { News }
import ./rules/game { Game }
import ./rules/gibbon
import ./rules/hearing { Hearing, Pair }
import ./rules/king
import ./rules/peaches { Basket, Best }
import ./rules/trials { Trial }
import ./rules/troop { Monkey }

const hearing_time = 2600ms

live saved = storage.slot("peaches", Basket {})
pub live basket = @saved.value

pub var trial = @basket.first_unsolved()
pub var game = Game(@trial.size)
pub var news = News.opening

// The monkey who has been called, and is waiting for a partner.
pub var called: Monkey? = none

// The hearing that's being acted out. It only enters the game when it's over, so that nothing on
// the page gives the verdicts away early.
pub var on_stage: Hearing? = none

// The trials that the player has left, so that each can be taken up where it was.
var paused = Map<Trial, Game>()

pub fn open(chosen: Trial) {
  end_hearing()
  @paused[@trial] = @game
  @trial = chosen
  take_up(@paused.get(chosen) else Game(chosen.size))
}

pub fn start_over() { take_up(Game(@trial.size)) }

fn take_up(next: Game) {
  @game = next
  @news = :opening
  @on_stage = none
  call_witness()
}

// The witness judges everyone else, so it steps forward without being asked.
fn call_witness() {
  @called = if @game.is_solved() { none } else { @game.witness }
}

// The player has pressed a monkey. That cuts a hearing short, so nobody has to wait for one.
pub fn call(monkey: Monkey) {
  was_on_stage = @on_stage is some(hearing) and hearing.pair.has(monkey)
  end_hearing()
  if was_on_stage or not is_callable(monkey) { return }
  match @called {
    none => @called = monkey
    some(first) if first == monkey => @called = none
    // Two who are both trusted have nothing to tell, so the second takes the first one's place.
    some(first) if is_trusted(first) and is_trusted(monkey) => @called = monkey
    some(first) => begin_hearing(Pair { first, second: monkey })
  }
}

pub fn is_callable(monkey: Monkey) -> Bool {
  @game.mark(monkey) != :exposed and not @game.is_solved()
}

fn is_trusted(monkey: Monkey) -> Bool { @game.mark(monkey) == :trustworthy }

pub fn name_witness() {
  monkey = @called else return
  if not narration.seeks_witness(@game) { return }
  before = copy @game
  @news = match @game.name_witness(monkey) {
    :accepted => :named(monkey, narration.findings(before, @game))
    :refused(assignment) => :refused(monkey, assignment)
  }

  call_witness()
  collect_peaches()
}

fn collect_peaches() {
  if not @game.is_solved() { return }
  solved = @trial
  score = Best { peaches: peaches.earned(@game, solved), hearings: @game.evidence.hearings.size }
  @saved.change(it => it.add(solved, score))
}

pub fn ask_advice() {
  end_hearing()
  advice = gibbon.advise(@game) else return
  @game.note_advice()
  @news = :advised(advice)
  @called = if advice is :name(monkey) { monkey } else { @game.witness }
}

fn begin_hearing(pair: Pair) {
  if @game.evidence.hearing_of(pair) is some(earlier) {
    @news = :repeated(earlier)
    call_witness()
    return
  }

  @called = none
  reply = king.reply(@game.evidence, pair, @trial.temper, Random.below(1 << 30))
  @on_stage = Hearing { pair, reply }
}

task time_hearing {
  run while @on_stage is not none
  restart on @on_stage

  await sleep(hearing_time)
  end_hearing()
}

fn end_hearing() {
  hearing = @on_stage else return
  @on_stage = none
  before = copy @game
  if @game.hear(hearing) { @news = :heard(hearing, narration.findings(before, @game)) }
  call_witness()
  collect_peaches()
}
