// Which tune goes with what has happened. sound.stet plays them.
import ./narration { News }
import ./rules/hearing { Hearing }
import ./rules/troop { Kind }
import ./sound { Tune }

pub fn play_call() { sound.play(:call) }

// Each verdict is sounded as its speech bubble appears, so member.css has the same two delays.
pub fn play_verdicts(hearing: Hearing) {
  sound.play(verdict_tune(hearing.reply.first_says), after_seconds: 0.35)
  sound.play(verdict_tune(hearing.reply.second_says), after_seconds: 0.8)
}

table verdict_tune(verdict: Kind) -> Tune {
  :real   => :vouch
  :double => :accuse
}

pub fn play_news(news: News, is_solved: Bool) {
  if news_tune(news, is_solved) is some(tune) { sound.play(tune) }
}

fn news_tune(news: News, is_solved: Bool) -> Tune? {
  match news {
    // A game that was solved earlier has had its tune.
    :opening => none
    _ if is_solved => :victory
    :named(_, _) => :witness
    :refused(_, _) => :blunder
    :heard(_, found) if not found.exposed.is_empty() => :smoke
    else => none
  }
}
