// The page's state, and everything that the player can do to it.
import storage
import ./narration { News }
import ./rules/game { Game }
import ./rules/gibbon
import ./rules/hearing { Hearing, Pair, Reply }
import ./rules/king
import ./rules/peaches { Basket, Best }
import ./rules/trials { Role, Trial }
import ./rules/troop { Monkey }
import ./sound

// The King already knows what will be said, so he needs less time to read it.
table hearing_time(player: Role) -> Duration {
  :judge => 2600ms
  :king  => 1500ms
}

live saved = storage.slot("peaches", Basket {})
pub live basket = @saved.value

pub var role = Role.judge
pub var trial = @basket.first_unsolved()
pub var game = Game(@trial.size)
pub var news = News.opening

// The monkey who has been called, and is waiting for a partner.
pub var called: Monkey? = none

// The hearing that's being acted out. It only enters the game when it's over, so that nothing on
// the page gives the verdicts away early.
pub var on_stage: Hearing? = none

// The pair whom the Old Gibbon has called, when the player is the King.
pub live summoned = if @role == :king { gibbon.next_pair(@game) } else { none }

// The trials that the player has left, so that each can be taken up where it was.
var paused = Map<(Role, Trial), Game>()

pub fn open(next_role: Role, next_trial: Trial) {
  end_hearing()
  @paused[(@role, @trial)] = @game
  (@role, @trial) = (next_role, next_trial)
  take_up(@paused.get((next_role, next_trial)) else Game(next_trial.size))
}

pub fn start_over() { take_up(Game(@trial.size)) }

fn take_up(next: Game) {
  @game = next
  @news = :opening
  @on_stage = none
  call_witness()
}

// The witness judges everyone else, so it steps forward without being asked.
fn call_witness() {
  @called = if @role == :king or @game.is_solved() { none } else { @game.witness }
}

// The player has pressed a monkey. That cuts a hearing short, so nobody has to wait for one.
pub fn call(monkey: Monkey) {
  was_on_stage = @on_stage is some(hearing) and hearing.pair.has(monkey)
  end_hearing()
  if was_on_stage or not is_callable(monkey) { return }
  sound.play(:call)
  match @called {
    none => @called = monkey
    some(first) if first == monkey => @called = none
    // Two who are both trusted have nothing to tell, so the second takes the first one's place.
    some(first) if is_trusted(first) and is_trusted(monkey) => @called = monkey
    some(first) => begin_hearing(Pair { first, second: monkey })
  }
}

pub fn is_callable(monkey: Monkey) -> Bool {
  @role == :judge and @game.mark(monkey) != :exposed and not @game.is_solved()
}

fn is_trusted(monkey: Monkey) -> Bool { @game.mark(monkey) == :trustworthy }

pub fn name_witness() {
  monkey = @called else return
  if not @game.seeks_witness() { return }
  before = copy @game
  match @game.name_witness(monkey) {
    :accepted => announce(:named(monkey, narration.findings(before, @game)))
    :refused(assignment) => announce(:refused(monkey, assignment))
  }
}

// This follows every move that changes the game.
fn announce(latest: News) {
  @news = latest
  if tune_for(latest) is some(tune) { sound.play(tune) }
  call_witness()
  collect_peaches()
}

fn tune_for(latest: News) -> sound.Tune? {
  if @game.is_solved() { return :victory }
  match latest {
    :named(_, _) => :witness
    :refused(_, _) => :blunder
    :heard(_, found) if not found.exposed.is_empty() => :smoke
    else => none
  }
}

fn collect_peaches() {
  if @role == :king or not @game.is_solved() { return }
  solved = @trial
  score = Best { peaches: peaches.earned(@game, solved), hearings: @game.evidence.hearings.size }
  @saved.change(it => it.add(solved, score))
}

pub fn ask_advice() {
  end_hearing()
  advice = gibbon.advise(@game) else return
  @game.note_advice()
  @news = :advised(advice)
  @called = if advice is :name(monkey) { monkey } else { @game.witness }
}

fn begin_hearing(pair: Pair) {
  if @game.evidence.hearing_of(pair) is some(earlier) {
    @news = :repeated(earlier)
    call_witness()
    return
  }

  reply = king.reply(@game.evidence, pair, @trial.temper, Random.below(1 << 30))
  stage(Hearing { pair, reply })
}

// Each verdict is sounded as its speech bubble appears.
fn stage(hearing: Hearing) {
  @called = none
  @on_stage = hearing
  sound.play(if hearing.reply.first_says == :real { :vouch } else { :accuse }, after_seconds: 0.35)
  sound.play(if hearing.reply.second_says == :real { :vouch } else { :accuse }, after_seconds: 0.8)
}

// The player, as the King, has chosen a reply.
pub fn dictate(reply: Reply) {
  hearing = Hearing { pair: @summoned else return, reply }
  if @on_stage is none and @game.evidence.allows(hearing) { stage(hearing) }
}

task time_hearing {
  run while @on_stage is not none
  restart on @on_stage

  await sleep(hearing_time(@role))
  end_hearing()
}

fn end_hearing() {
  hearing = @on_stage else return
  @on_stage = none
  before = copy @game
  if not @game.hear(hearing) { panic("a hearing that the rules refuse was put on stage") }
  if @role == :king { gibbon.name_any_witness(edit @game) }
  announce(:heard(hearing, narration.findings(before, @game)))
}
