// What the page says about the trial or the riddle. The prompt's two lines are `report` and
// `instruction`.
import ./names { listed, name }
import ./rules/bands
import ./rules/court { Court }
import ./rules/game { Game, Mark }
import ./rules/gibbon { Advice }
import ./rules/hearing { Hearing, Pair }
import ./rules/puzzle { Puzzle }
import ./rules/troop { Assignment, Kind, Monkey, TroopSize }

// The latest thing that has happened.
pub type News =
  | opening
  | heard(Hearing, Findings)
  | repeated(Hearing)
  | named(Monkey, Findings)
  | refused(Monkey, Assignment)
  | advised(Advice)
  | taken_back(Pair, lost_witness: Monkey?)

// Those who were trusted already, the witness who has just been named, and the other monkeys whose
// marks have just changed.
pub data Findings {
  trusted: List<Monkey>,
  witness: Monkey?,
  cleared: List<Monkey>,
  exposed: List<Monkey>,
}

pub fn findings(before: Game, after: Game) -> Findings {
  Findings {
    trusted: before.marked(:trustworthy),
    witness: if before.witness is none { after.witness } else { none },
    cleared: newly_marked(before, after, :trustworthy).filter(monkey => after.witness != monkey),
    exposed: newly_marked(before, after, :exposed),
  }
}

fn newly_marked(before: Game, after: Game, mark: Mark) -> List<Monkey> {
  after.marked(mark).filter(monkey => before.mark(monkey) != mark)
}

// Whether the King has just refused a witness, by showing how this monkey could be a double.
pub fn is_suspect(news: News, monkey: Monkey) -> Bool {
  news is :refused(_, assignment) and assignment.kind_of(monkey) == :double
}

// What's happening on stage, or else what has just happened.
pub fn report(news: News, puzzle: Puzzle, game: Game, on_stage: Hearing? = none) -> Text {
  if on_stage?.pair is some(pair) {
    return "{name(pair.first)} and {name(pair.second)} look each other over…"
  }

  match news {
    :opening => introduction(puzzle)
    :heard(hearing, found) => "{verdicts(hearing)}, so {lesson(hearing, found.trusted)}."
      + gibbon_naming(found)
      + conclusion(found)
    :repeated(hearing) => "You’ve heard those two already: {verdicts(hearing)}."
    :named(monkey, found) => "{reason(monkey, game)} So {name(monkey)} is real. "
      + "You have a witness!{conclusion(found)}"
    :advised(advice) => "“{counsel(advice, game)}”"
    :taken_back(pair, lost_witness) =>
      "The hearing of {name(pair.first)} and {name(pair.second)} is taken back."
        + witness_lost(lost_witness)
    :refused(monkey, _) => {
      doubles = game.monkeys().filter(it => is_suspect(news, it))
      "You can’t trust {name(monkey)} yet. Every verdict so far would fit with {listed(doubles)} "
        + (if doubles.size == 1 { "as the double." } else { "as the doubles." })
    }
  }
}

fn introduction(puzzle: Puzzle) -> Text {
  match puzzle {
    :trial(:judge, trial) =>
      "Real monkeys are the majority, and tell the truth. Doubles say what they like. "
        + doubles_among(trial.size)
    :trial(:king, _) =>
      "The Old Gibbon calls the pairs, and you choose any reply that could still be true."
    // A phone shows the title nowhere else without scrolling.
    :riddle(riddle) => "{riddle.title}: prove one monkey real. {doubles_among(riddle.size)}"
  }
}

fn doubles_among(size: TroopSize) -> Text {
  most = troop.most_doubles(size)
  hidden = if most == 1 { "there is one double" } else { "there are from 1 to {most} doubles" }
  "Among these {size}, {hidden}."
}

fn witness_lost(witness: Monkey?) -> Text {
  if witness is some(monkey) { " Without it, {name(monkey)} is no longer the witness." } else { "" }
}

fn reason(witness: Monkey, game: Game) -> Text {
  size = game.evidence.size
  "If {name(witness)} were a double, the verdicts would need at least "
    + "{game.doubles_needed(witness)} doubles, and {size} monkeys can hide only "
    + "{troop.most_doubles(size)}."
}

fn counsel(advice: Advice, game: Game) -> Text {
  match advice {
    :match_bands(pair) => "Call {name(pair.first)} and {name(pair.second)}. {why_match(pair, game)}"
    :keep_sure(pair) => "Call {name(pair.first)} and {name(pair.second)}. "
      + "Whatever they say, you can find a witness before the incense is gone."
    :too_late(pair) => "It’s too late for the incense. {counsel(:match_bands(pair), game)}"
    :name(monkey) =>
      "Name {name(monkey)}. If that one were a double, the real monkeys couldn’t be the majority."
    :ask_witness(pair) =>
      "Ask {name(pair.first)} about {name(pair.second)}. One true verdict settles a whole band, "
        + "so begin with the largest."
  }
}

fn why_match(pair: Pair, game: Game) -> Text {
  first = bands.band_of(game.evidence, pair.first).size()
  second = bands.band_of(game.evidence, pair.second).size()
  if first != second {
    return "Their bands aren’t equal, but they’re the best match that’s left."
  }

  if first == 1 {
    "If they vouch, they’re a band. If they quarrel, leave both aside, since they take a double with them."
  } else {
    "Each speaks for a band of {first}. Equal bands either join up or cancel out."
  }
}

// Only the Old Gibbon names a witness in the same turn as a hearing.
fn gibbon_naming(found: Findings) -> Text {
  if found.witness is some(monkey) {
    " The Old Gibbon names {name(monkey)} as his witness."
  } else {
    ""
  }
}

fn conclusion(found: Findings) -> Text {
  var clauses = List<Text>()
  if not found.exposed.is_empty() { clauses.push("exposes {listed(found.exposed)}") }
  if not found.cleared.is_empty() { clauses.push("clears {listed(found.cleared)}") }
  if clauses.is_empty() { "" } else { " That {clauses.join(", and ")}." }
}

pub fn verdicts(hearing: Hearing) -> Text {
  (first, second) = (name(hearing.pair.first), name(hearing.pair.second))
  match hearing.reply {
    :both_vouch => "{first} and {second} vouch for each other"
    :both_accuse => "{first} and {second} accuse each other"
    :first_accuses => "{first} accuses {second}, who vouches for {first}"
    :second_accuses => "{second} accuses {first}, who vouches for {second}"
  }
}

// These follow `hearing.what_a_reply_shows`.
fn lesson(hearing: Hearing, trusted: [Monkey]) -> Text {
  (first, second) = (hearing.pair.first, hearing.pair.second)
  match hearing.reply {
    :both_vouch | :both_accuse if trusted.has(first) => finding(second, hearing.reply.first_says)
    :both_vouch | :both_accuse if trusted.has(second) => finding(first, hearing.reply.second_says)
    :both_vouch => "they’re both real or both doubles"
    :both_accuse => "at least one of them is a double"
    :first_accuses => "{name(second)} is a double either way"
    :second_accuses => "{name(first)} is a double either way"
  }
}

fn finding(about: Monkey, kind: Kind) -> Text {
  match kind {
    :real => "{name(about)} is real"
    :double => "{name(about)} is a double"
  }
}

pub fn speech(about: Monkey, verdict: Kind) -> Text { "{finding(about, verdict)}!" }

// What to do next. The Old Gibbon has summoned a pair only when the player is the King.
pub fn instruction(court: Court, summoned: Pair?) -> Text {
  match (court.on_stage, summoned) {
    (none, none) => next_step(court.puzzle, court.game, court.called)
    (none, some(pair)) => "What do {name(pair.first)} and {name(pair.second)} say?"
    (some(_), none) => "You needn’t wait to call the next monkey."
    (some(_), some(_)) => "The Old Gibbon listens."
  }
}

fn next_step(puzzle: Puzzle, game: Game, called: Monkey?) -> Text {
  if puzzle.is_solved(game) {
    return if puzzle is :riddle(_) { "The riddle is solved." } else { "The whole troop is sorted." }
  }

  if called is some(monkey) {
    if game.mark(monkey) == :trustworthy { return "Call a monkey for {name(monkey)} to judge." }
    if game.seeks_witness() {
      return "Call a partner for {name(monkey)}, or name your witness."
    }

    return "Now call a partner for {name(monkey)}."
  }

  if puzzle.sticks() == 0 {
    "Pick a monkey who must be real."
  } else if game.seeks_witness() and puzzle.burned(game) > 0 {
    "Call another pair, or pick a monkey who must be real to be your witness."
  } else {
    "Call two monkeys forward to judge each other."
  }
}

pub fn incense_left(sticks: Int, burned: Int) -> Text {
  if sticks == 0 and burned == 0 { return "The record is enough" }
  if burned <= sticks { return "{sticks - burned} of {sticks} incense sticks left" }
  "{(burned - sticks).with_noun("hearing", "hearings")} past the last stick"
}
