// The choice that the player has as the King: what the Old Gibbon's pair will say.
import ./names { name }
import ./play
import ./rules/hearing { Hearing, Pair, Reply }
import ./threads { Sign }

pub view Replies(pair: Pair) {
  <div class="replies" role="group" aria-label="What they say">
    for reply in Reply.all {
      ways = play.game.evidence.left_after(Hearing { pair, reply })
      <button
        aria-label={label(pair, reply)}
        aria-description={consequence(ways)}
        aria-disabled={ways == 0 or play.on_stage is not none}
        on.click={play.press(:dictate(reply))}
      >
        <Sign reply={reply}/>
        <span>{label(pair, reply)}<small>{consequence(ways)}</small></span>
      </button>
    }
  </div>
}

fn label(pair: Pair, reply: Reply) -> Text {
  match reply {
    :both_vouch => "Both vouch"
    :both_accuse => "Both accuse"
    :first_accuses => "Only {name(pair.first)} accuses"
    :second_accuses => "Only {name(pair.second)} accuses"
  }
}

fn consequence(ways: Int) -> Text {
  if ways == 0 { return "can’t be true" }
  "leaves {ways.with_commas()} {if ways == 1 { "way" } else { "ways" }}"
}
