// The King watches from his cloud, and has something to say about everything.
import ./art/monkey_king { King }
import ./art/monkey { Mood }
import ./names { name }
import ./narration { News }
import ./play
import ./rules/game { Game }
import ./rules/hearing { Reply }
import ./rules/puzzle { Puzzle }

data Remark { mood: Mood, words: Text }

pub view Heckler() {
  live said = match play.role {
    :judge => heckling(play.news, play.puzzle, play.game)
    :king => coaching(play.game, play.puzzle.sticks())
  }

  <div class="heckler">
    <p key={@said.words}>
      <span class="sr-only">"The Monkey King says: "</span><q>{@said.words}</q>
    </p>
    <King mood={@said.mood}/>
  </div>
}

// When the player takes his part, he's on their side.
fn coaching(game: Game, sticks: Int) -> Remark {
  if game.is_sorted() and game.evidence.hearings.size == sticks {
    Remark { mood: :friendly, words: "Magnificent! Are you sure that you aren’t one of my hairs?" }
  } else if game.is_sorted() {
    Remark { mood: :angry, words: "Call that lying? He’s barely out of breath." }
  } else if game.witness is none {
    Remark { mood: :sly, words: "You do the lying. Make him burn all {sticks} sticks!" }
  } else {
    Remark { mood: :calm, words: "He has a witness. Keep him guessing about the rest." }
  }
}

// He never lets on whether a riddle's win is still sure.
fn heckling(news: News, puzzle: Puzzle, game: Game) -> Remark {
  if puzzle.is_solved(game) { return Remark { mood: :angry, words: concession(puzzle) } }

  turn = game.evidence.hearings.size
  match news {
    :opening => Remark { mood: :sly, words: greeting(puzzle) }
    :advised(_) => Remark { mood: :angry, words: "Who asked that old fossil?" }
    :repeated(_) => Remark { mood: :friendly, words: "Again? They’ll only say the same." }
    :taken_back(_, _) => Remark { mood: :sly, words: "Second thoughts? I have those too." }
    :named(monkey, _) => Remark {
      mood: :angry,
      words: "Bah! Even I can’t make a double of {name(monkey)}.",
    }
    :refused(_, _) => Remark {
      mood: :friendly,
      words: "Ha! And what if the purple ones were mine?",
    }
    :heard(_, found) if not found.exposed.is_empty() => Remark {
      mood: :angry,
      words: in_turn(laments, turn),
    }
    :heard(_, found) if not found.cleared.is_empty() => Remark {
      mood: :calm,
      words: in_turn(shrugs, turn),
    }
    :heard(hearing, _) => Remark { mood: :sly, words: in_turn(taunts(hearing.reply), turn) }
  }
}

fn greeting(puzzle: Puzzle) -> Str {
  :trial(_, trial) = puzzle else return "Riddle me this, and choose with care!"
  match trial.temper {
    :careless => "I made these in a hurry. I do hope that none of them slips up."
    :playful => "I plucked a hair, blew on it, and… now which one was it?"
    :cunning => "No more games. You’ll hear whatever tells you least."
  }
}

table concession(puzzle: Puzzle) -> Str {
  :trial(_, _) => "Every last hair! You have sharp eyes."
  :riddle(_)   => "Bah! I was sure that this one would stump you."
}

const laments: List<Text> = [
  "Ow! That was a good hair.",
  "Careful! Those take ages to grow.",
  "I never liked that one anyway.",
]

const shrugs: List<Text> = [
  "Yes, yes. Flesh and fur.",
  "Honest, and so dull.",
  "You may keep that one.",
]

fn taunts(reply: Reply) -> List<Text> {
  if reply == :both_vouch {
    [
      "Such good friends! My hairs get along well, too.",
      "Two of a kind. But which kind?",
      "How sweet. I almost believe them.",
    ]
  } else {
    [
      "One liar, or two? I forget.",
      "I do love a good quarrel.",
      "Such tempers! They get that from me.",
    ]
  }
}

fn in_turn(lines: [Text], turn: Int) -> Text { lines[turn % lines.size] }
