import test_tabs { BrowserTab, css, open_tab, wait }
import ./playing {
  SilentSpeaker, flawless_game, has_card, marked, pair_everyone, play_out, propose, report,
  type_keys,
}

with test_tabs, Speaker = SilentSpeaker {}

fn open_aloud(size: Int) -> BrowserTab {
  tab = open_tab("/")
  tab.click("{size} monkeys")
  tab
}

// The tunes that these steps ask for, in the order that they're heard.
fn tunes_of(steps: fn()) -> List<Tune> {
  earlier = Speaker.ring.calls.size
  steps()
  Speaker.ring.calls[earlier..].sorted_by(it => it.args.after_seconds).map(it => it.args.tune)
}

test "a refused witness sounds like a blunder, and an accepted one like a witness" {
  tab = open_aloud(9)
  pair_everyone(tab)
  expect tunes_of(() => propose(tab, "Iris")) == [:call, :blunder]
  expect tunes_of(() => propose(tab, "Elm")) == [:call, :witness]
}

test "each verdict is sounded in its turn" {
  (reply, tunes): (Text, List<Tune>) = each(
    ("Both vouch", [:vouch, :vouch]),
    ("Both accuse", [:accuse, :accuse]),
    ("Only Almond accuses", [:accuse, :vouch]),
    ("Only Bamboo accuses", [:vouch, :accuse]),
  )

  tab = open_aloud(5)
  tab.click("Be the King")
  expect tunes_of(() => tab.click(reply)) == tunes
}

fn verdict_tunes(tab: BrowserTab) -> List<Tune> {
  [".speaking:not(.second)", ".second"].filter_map(speaker => {
    words = try tab.texts(css("{speaker} .speech")).first()
    if words.ends_with("is real!") { Tune.vouch } else { Tune.accuse }
  })
}

// Takes a step that begins a hearing, and expects the tunes to say just what the page shows.
fn listen_to_hearing(tab: BrowserTab, begin: fn()) {
  exposed = marked(tab, "exposed")
  expect tunes_of(begin).filter(tune => tune != :call) == verdict_tunes(tab)
  ending = tunes_of(() => wait(3s))
  if has_card(tab) {
    expect ending == [:victory]
  } else if marked(tab, "exposed") != exposed {
    expect ending == [:smoke]
  } else {
    expect ending == []
  }
}

fn listen_to_naming(tab: BrowserTab) {
  tunes = tunes_of(() => tab.press("w"))
  if report(tab).starts_with("You can’t trust") {
    expect tunes == [:blunder]
  } else {
    expect tunes == [if has_card(tab) { Tune.victory } else { Tune.witness }]
  }
}

test "each tune matches what the judge sees, through a whole trial with blunders" {
  set_time_limit(120s)
  tab = open_aloud(each(3, 5, 7, 9, 11))
  while not has_card(tab) {
    expect tunes_of(() => tab.click("Ask the Old Gibbon")) == []
    match marked(tab, "advised") {
      [_] if marked(tab, "witness") == [] => listen_to_naming(tab)
      advised => {
        listen_to_hearing(tab, () => {
          for name in advised { tab.click(name) }
        })

        // Whoever was just heard is proposed at once, and is mostly refused.
        if marked(tab, "witness") == [] and not tab.is_disabled(advised[0]) {
          expect tunes_of(() => tab.click(advised[0])) == [:call]
          listen_to_naming(tab)
        }
      }
    }
  }
}

test "each tune matches what the King sees, through a whole trial" {
  set_time_limit(120s)
  favorite = each("Both vouch", "Both accuse")
  tab = open_aloud(7)
  tab.click("Be the King")
  while not has_card(tab) {
    reply = if tab.is_disabled(favorite) { "Both vouch" } else { favorite }
    listen_to_hearing(tab, () => tab.click(reply))
  }
}

test "a press that changes nothing, or only changes the game on show, has no tune of its own" {
  tab = open_aloud(9)
  pair_everyone(tab)
  expect tunes_of(() => type_keys(tab, "w")) == []
  expect tunes_of(() => type_keys(tab, "ab")) == [:call, :call]
  play_out(tab, "ewab")
  expect tab.is_disabled("Almond") and tunes_of(() => type_keys(tab, "aw")) == []
  for control in ["Be the King", "Be the judge", "Start over", "Discard the game", "3 monkeys"] {
    expect tunes_of(() => tab.click(control)) == []
  }
}

test "opening a game that's already solved has no tune" {
  tab = open_aloud(9)
  play_out(tab, flawless_game)
  tab.click("3 monkeys")
  expect tunes_of(() => tab.click("9 monkeys")) == [] and has_card(tab)
}

test "nothing is played while the sound is off" {
  tab = open_aloud(9)
  tab.click("Turn sound off")
  expect tunes_of(() => pair_everyone(tab)) == []
}

test "the sound stays off after a reload" {
  tab = open_tab("/")
  tab.click("Turn sound off")
  tab.reload()
  expect tab.is_visible("Turn sound on")
}

fn rises(tune: Tune) -> Bool { tune.notes[0] < tune.notes[tune.notes.size - 1] }

test "good news rises, and no two tunes are alike" {
  expect Tune.all.filter(rises) == [:vouch, :witness, :victory]
  expect Set.of(Tune.all.map(tune => tune.notes)).size == Tune.all.size
}

test "in a riddle, the accepted witness is the victory, and a losing pair sounds like any other" {
  tab = open_tab("/")
  tab.click("Riddles")
  tab.click("8 Two Tangles")
  listen_to_hearing(tab, () => type_keys(tab, "bi"))
  expect tunes_of(() => propose(tab, "Kumquat")) == [:call, :blunder]
  listen_to_hearing(tab, () => type_keys(tab, "ck"))
  expect tunes_of(() => propose(tab, "Kumquat")) == [:call, :victory]
  expect tunes_of(() => type_keys(tab, "bew")) == []
}

test "taking back has no tune, even for a hearing on stage that would have exposed a double" {
  tab = open_aloud(9)
  type_keys(tab, "abcdefghewa")
  expect tunes_of(() => type_keys(tab, "uu")) == [] and tunes_of(() => wait(3s)) == []
  type_keys(tab, "ghewabcdghi")
  expect tunes_of(() => type_keys(tab, "u")) == [:victory]
}
