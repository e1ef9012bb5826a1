// What the page says about the trial.
import ./names { listed, name }
import ./rules/game { Game, Mark }
import ./rules/hearing { Hearing }
import ./rules/troop { Assignment, Kind, Monkey }

// The latest thing that has happened.
pub type News =
  | opening
  | heard(Hearing, Findings)
  | repeated(Hearing)
  | named(Monkey, Findings)
  | refused(Monkey, Assignment)

// The monkeys whose marks have just changed.
pub data Findings { cleared: List<Monkey>, exposed: List<Monkey> }

pub fn findings(before: Game, after: Game) -> Findings {
  Findings {
    cleared: newly_marked(before, after, :trustworthy).filter(monkey => after.witness != monkey),
    exposed: newly_marked(before, after, :exposed),
  }
}

fn newly_marked(before: Game, after: Game, mark: Mark) -> List<Monkey> {
  after.marked(mark).filter(monkey => before.mark(monkey) != mark)
}

pub fn report(news: News, game: Game) -> Text {
  match news {
    :opening => "Real monkeys always tell the truth, and doubles say what they like. "
      + "Among these {game.evidence.size}, {doubles_hidden(game)}."
    :heard(hearing, found) => "{verdicts(hearing)}, so {lesson(hearing)}.{conclusion(found)}"
    :repeated(hearing) => "You’ve heard those two already: {verdicts(hearing)}."
    :named(monkey, found) => "However the doubles are hiding, {name(monkey)} is real. You have a witness!{conclusion(found)}"
    :refused(monkey, assignment) => {
      doubles = game.monkeys().filter(it => assignment.kind_of(it) == :double)
      "You can’t trust {name(monkey)} yet. Every verdict so far would fit with {listed(doubles)} "
        + (if doubles.size == 1 { "as the double." } else { "as the doubles." })
    }
  }
}

fn conclusion(found: Findings) -> Text {
  var clauses = List<Text>()
  if not found.exposed.is_empty() { clauses.push("exposes {listed(found.exposed)}") }
  if not found.cleared.is_empty() { clauses.push("clears {listed(found.cleared)}") }
  if clauses.is_empty() { "" } else { " That {clauses.join(", and ")}." }
}

fn doubles_hidden(game: Game) -> Text {
  most = troop.most_doubles(game.evidence.size)
  if most == 1 { "there is one double" } else { "there are from 1 to {most} doubles" }
}

pub fn verdicts(hearing: Hearing) -> Text {
  (first, second) = (name(hearing.pair.first), name(hearing.pair.second))
  match hearing.reply {
    :both_vouch => "{first} and {second} vouch for each other"
    :both_accuse => "{first} and {second} accuse each other"
    :first_accuses => "{first} accuses {second}, who vouches for {first}"
    :second_accuses => "{second} accuses {first}, who vouches for {second}"
  }
}

// These follow `hearing.what_a_reply_shows`.
fn lesson(hearing: Hearing) -> Text {
  match hearing.reply {
    :both_vouch => "they’re both real or both doubles"
    :both_accuse => "at least one of them is a double"
    :first_accuses => "{name(hearing.pair.second)} is lying either way"
    :second_accuses => "{name(hearing.pair.first)} is lying either way"
  }
}

pub fn speech(about: Monkey, verdict: Kind) -> Text {
  match verdict {
    :real => "{name(about)} is real!"
    :double => "{name(about)} is a double!"
  }
}

pub fn instruction(game: Game, called: Monkey?) -> Text {
  if game.is_solved() { return "The whole troop is sorted." }
  if called is some(monkey) {
    is_trusted = game.mark(monkey) == :trustworthy
    return if is_trusted {
      "Call a monkey for {name(monkey)} to judge."
    } else {
      "Now call a partner for {name(monkey)}."
    }
  }

  if game.witness is none and not game.evidence.hearings.is_empty() {
    "Call another pair, or pick a monkey who must be real to be your witness."
  } else {
    "Call two monkeys forward to judge each other."
  }
}

pub fn incense_left(sticks: Int, burned: Int) -> Text {
  if burned <= sticks { return "{sticks - burned} of {sticks} incense sticks left" }
  "{(burned - sticks).with_noun("hearing", "hearings")} past the last stick"
}
