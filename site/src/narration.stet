// What the page says about the trial.
import ./names { name }
import ./rules/game { Game }
import ./rules/hearing { Hearing }
import ./rules/troop { Kind, Monkey }

// The latest thing that has happened.
pub type News = opening | heard(Hearing) | repeated(Hearing)

pub fn report(news: News, game: Game) -> Text {
  match news {
    :opening => "Real monkeys always tell the truth, and doubles say what they like. "
      + "Among these {game.evidence.size}, {doubles_hidden(game)}."
    :heard(hearing) => "{verdicts(hearing)}, so {lesson(hearing)}."
    :repeated(hearing) => "You’ve heard those two already: {verdicts(hearing)}."
  }
}

fn doubles_hidden(game: Game) -> Text {
  most = troop.most_doubles(game.evidence.size)
  if most == 1 { "there is one double" } else { "there are from 1 to {most} doubles" }
}

pub fn verdicts(hearing: Hearing) -> Text {
  (first, second) = (name(hearing.pair.first), name(hearing.pair.second))
  match hearing.reply {
    :both_vouch => "{first} and {second} vouch for each other"
    :both_accuse => "{first} and {second} accuse each other"
    :first_accuses => "{first} accuses {second}, who vouches for {first}"
    :second_accuses => "{second} accuses {first}, who vouches for {second}"
  }
}

// These follow `hearing.what_a_reply_shows`.
fn lesson(hearing: Hearing) -> Text {
  match hearing.reply {
    :both_vouch => "they’re both real or both doubles"
    :both_accuse => "at least one of them is a double"
    :first_accuses => "{name(hearing.pair.second)} is lying either way"
    :second_accuses => "{name(hearing.pair.first)} is lying either way"
  }
}

pub fn speech(about: Monkey, verdict: Kind) -> Text {
  match verdict {
    :real => "{name(about)} is real!"
    :double => "{name(about)} is a double!"
  }
}

pub fn instruction(called: Monkey?) -> Text {
  monkey = called else return "Call two monkeys forward to judge each other."
  "Now call a partner for {name(monkey)}."
}
