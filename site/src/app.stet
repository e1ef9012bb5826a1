import icons { Icon }
import widgets/dialog
import widgets/shortcuts { Command }
import widgets/tabs
import ./art/peach { Peach }
import ./art/scenery { Landscape }
import ./clearing { Clearing }
import ./heckler { Heckler }
import ./help { Help }
import ./ledger { Ledger }
import ./names
import ./narration
import ./play
import ./prompt { Prompt }
import ./rules/court { Court }
import ./rules/evidence { Evidence }
import ./rules/game { Game }
import ./rules/paused { Paused }
import ./rules/troop { Assignment, Monkey }
import ./saved_games
import ./scores
import ./sound { BrowserSpeaker, Speaker }
import ./start_over

with Speaker = BrowserSpeaker {}

// The King's luck comes from a number that was drawn for that very press.
claim before Court.call(seed: seed) { Random.below(_) returned seed }

// A game with much to lose is only discarded once the player has said so, in that very press.
claim before start_over.discard_game() {
  Court.has_much_to_lose returned false or dialog.confirm returned true
}

// No game is saved until the tab has caught up during that very press.
claim before saved_games.save(_) { saved_games.catch_up called }
claim never uses Paused.keep except [saved_games.save]

claim never uses Court.new except [start_over.discard_game, Paused.resume]

// Finding the witness is the player's job. So apart from making moves, the page only asks who's
// real for the marks, for the King's count of ways, to show why a witness was refused or accepted,
// and for a solved riddle's card.
claim never uses Assignment.kind_of except [
  Game.mark,
  Evidence.left_after,
  narration.is_suspect,
  Game.doubles_needed,
  Court.new,
  Court.call,
  Court.summoned,
  Court.dictate,
  Court.end_hearing,
  Court.name_witness,
  Court.ask_advice,
  Court.take_back,
  Court.turning_point,
  Paused.resume,
]

// No tune gets past the switch for sound.
claim never uses Speaker except [sound.play]
claim never uses sound.strike except [Speaker.ring]

type Key = call(Monkey) | name_witness | take_back | show_help

var is_help_open = false
var keyboard = shortcuts.Listener()

live commands = play.game.monkeys().flat_map(call_commands)
  + letter_commands(:name_witness, "Name as witness", "w")
  + letter_commands(:take_back, "Take back", "u")
  + [Command { id: Key.show_help, label: "How to play", keys: "?" }]

fn call_commands(monkey: Monkey) -> List<Command<Key>> {
  letter_commands(:call(monkey), "Call {names.name(monkey)}", names.initial(monkey))
}

// The page shows its letters as capitals, so they may be typed that way.
fn letter_commands(id: Key, label: Str, letter: Str) -> List<Command<Key>> {
  [Command { id, label, keys: letter }, Command { id, label, keys: "shift+{letter}" }]
}

fn press_key(event: KeyEvent) {
  key = @keyboard.press(event, @commands) else return
  if event.repeat { return }
  match key {
    :call(monkey) => play.press(:call(monkey))
    :name_witness => play.press(:name_witness)
    :take_back => play.press(:take_back)
    :show_help => @is_help_open = true
  }
}

view Page() {
  <div class="page light" class.riddles={play.is_riddle} on.keydown={press_key(event)}>
    <Landscape/>
    <header>
      <h1>"Monkeys Judging Monkeys"</h1>
      <PuzzleTabs/>
      <Roles/>
      <p class="sticks">{narration.incense_left(play.puzzle.sticks(), play.burned)}</p>
      <Tools/>
    </header>
    <main>
      <tabs.Panel id="trials" class="trial">
        <div class="court">
          <Clearing key={play.puzzle.title()}/>
          <Prompt/>
        </div>
        <aside>
          <Heckler/>
          <Ledger/>
        </aside>
      </tabs.Panel>
    </main>
    if @is_help_open { <Help on.close={@is_help_open = false}/> }
    <dialog.ConfirmDialog/>
  </div>
}

view Roles() {
  <div class="segmented roles" role="group" aria-label="Your part">
    <button aria-pressed={play.puzzle is :trial(:judge, _)} on.click={play.open_trials(:judge)}>
      "Be the judge"
    </button>
    <button aria-pressed={play.role == :king} on.click={play.open_trials(:king)}>
      "Be the King"
    </button>
    <button aria-pressed={play.is_riddle} on.click={play.open_riddles()}>"Riddles"</button>
  </div>
}

view Tools() {
  <div class="tools">
    <Tool icon={icons.rotate_ccw} label="Start over" on.click={play.press(:start_over)}/>
    <button
      class="ghost icon"
      aria-label={if sound.is_muted { "Turn sound on" } else { "Turn sound off" }}
      on.click={sound.toggle()}
    >
      <Icon name={if sound.is_muted { icons.volume_x } else { icons.volume_2 }}/>
    </button>
    <Tool icon={icons.circle_question_mark} label="How to play" on.click={@is_help_open = true}/>
  </div>
}

// A narrow screen shows only the icon.
view Tool(icon: icons.Drawing, label: Str, ...button) {
  <button class="ghost" aria-label={label} ...>
    <Icon name={icon}/><span class="label">{label}</span>
  </button>
}

view PuzzleTabs() {
  <tabs.Tabs
    id="trials"
    class="trials"
    aria-label={if play.is_riddle { "The riddles" } else { "Trials" }}
    items={play.puzzle.series()}
    selected={play.puzzle}
    on.select={play.press(:open(value))}
  >
    view label(puzzle) {
      <span class="size">
        match puzzle {
          :trial(_, trial) => {
            "{trial.size}"<span class="sr-only">" monkeys"</span>
          }
          :riddle(riddle) => {
            "{Int(riddle) + 1}"<span class="sr-only">" {riddle.title}"</span>
          }
        }
      </span>
      <span class="peaches" aria-hidden="true">
        for peach in 0..3 { <Peach is_won={peach < scores.basket.peaches(puzzle)}/> }
      </span>
    }
  </tabs.Tabs>
}
