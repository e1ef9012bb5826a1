// What the page tests share: ways to open the page, to read it and to play it.
import test_tabs { BrowserTab, css, open_tab, wait }
import ./rules/riddles { Riddle }
import ./sound { Speaker, Tune }

// The keys that win three peaches in the trial of 9, on the last of its eleven sticks. Many tests
// type just the start of it.
// - `abcdefgh` hears four pairs, as `pair_everyone` does, which proves Elm real.
// - `ew` calls Elm, and names it as the witness.
// - `abcdghi` has Elm judge the seven who are still in doubt. Iris's hearing is left on stage.
pub const flawless_game = "abcdefghewabcdghi"

pub data SilentSpeaker {}

pub SilentSpeaker is Speaker {
  fn ring(self, _tune: Tune, _after_seconds: F64) {}
}

// Opening the page

// The King is cunning with 9 or 15 monkeys, so there the tests can work out what he'll say.
pub fn open_trial(size: Int, browser: Str = "tab") -> BrowserTab {
  tab = open_tab("/", browser: browser)

  // Sound needs Chromium, which is slower, so it's left to the tests that open the page themselves.
  tab.store(:local, "muted", "true")
  tab.click("{size} monkeys")
  tab
}

// Opens the King's game of a trial, and has these replies heard.
pub fn open_as_king(size: Int, replies: [Str] = [], browser: Str = "tab") -> BrowserTab {
  tab = open_trial(size, browser: browser)
  tab.click("Be the King")
  for reply in replies { say(tab, reply) }

  tab
}

// The King never varies in a riddle.
pub fn open_riddle(riddle: Riddle, browser: Str = "tab") -> BrowserTab {
  tab = open_tab("/", browser: browser)
  tab.store(:local, "muted", "true")
  tab.click("Riddles")
  tab.click(tab_of(riddle))
  tab
}

pub fn tab_of(riddle: Riddle) -> Text { "{Int(riddle) + 1} {riddle.title}" }

// Reading the page

pub fn title(tab: BrowserTab) -> Text { tab.texts(css(".ledger h2")).join("") }

// The button that's down, of "Be the judge", "Be the King" and "Riddles".
pub fn chosen_part(tab: BrowserTab) -> Text {
  tab.texts(css(".roles [aria-pressed=true]")).join("")
}

pub fn report(tab: BrowserTab) -> Text { tab.texts(css(".report")).join("") }

pub fn instruction(tab: BrowserTab) -> Text { tab.texts(css(".instruction")).join("") }

pub fn king_says(tab: BrowserTab) -> Text { tab.texts(css(".heckler q")).join("") }

pub fn record(tab: BrowserTab) -> List<Text> { tab.texts(css(".record li")) }

pub fn ways(tab: BrowserTab) -> Text { tab.texts(css(".ways strong")).join("") }

pub fn sticks(tab: BrowserTab) -> Text { tab.texts(css(".incense figcaption")).join("") }

pub fn expect_score(tab: BrowserTab, ways_left: Str, sticks_left: Str) {
  expect ways(tab) == ways_left and sticks(tab) == "{sticks_left} incense sticks left"
}

pub fn called(tab: BrowserTab) -> List<Text> { tab.texts(css(".member[aria-pressed=true] .name")) }

pub fn marked(tab: BrowserTab, mark: Str) -> List<Text> { tab.texts(css(".member.{mark} .name")) }

pub fn has_card(tab: BrowserTab) -> Bool { tab.count(css(".outcome")) == 1 }

// The card's heading, and any sentence below it.
pub fn card(tab: BrowserTab) -> List<Text> { tab.texts(css(".outcome h2, .outcome p")) }

pub fn peaches_on_card(tab: BrowserTab) -> Int { tab.count(css(".outcome .won")) }

// There's a count for each of the seven trials.
pub fn peaches_on_tabs(tab: BrowserTab) -> List<Int> {
  List.filled_by(7, i => tab.count(css("[role=tab]:nth-child({i + 1}) .won")))
}

pub fn best(tab: BrowserTab) -> List<Text> { tab.texts(css(".best")) }

// Playing

pub fn type_keys(tab: BrowserTab, letters: Str) {
  for letter in letters.chars { tab.press("{letter}") }
}

// Types the keys, and waits for the last hearing to end.
pub fn play_out(tab: BrowserTab, keys: Str) {
  type_keys(tab, keys)
  wait(3s)
}

pub fn hear(tab: BrowserTab, first: Str, second: Str) {
  tab.click(first)
  tab.click(second)
  wait(3s)
}

pub fn propose(tab: BrowserTab, name: Str) {
  tab.click(name)
  tab.click("Name {name} as witness")
}

pub fn ask_witness(tab: BrowserTab, about: Str) {
  tab.click(about)
  wait(3s)
}

// The King chooses a reply, and waits for it to be heard.
pub fn say(tab: BrowserTab, reply: Str) {
  tab.click(reply)
  wait(2s)
}

// The King has the pair vouch if they can, or else quarrel. The hearing is left on stage.
pub fn begin_any_reply(tab: BrowserTab) {
  tab.click(if tab.is_disabled("Both vouch") { "Both accuse" } else { "Both vouch" })
}

// The card's buttons take no press until it has faded in.
pub fn choose_on_card(tab: BrowserTab, button: Str) {
  wait(2s)
  tab.click(button)
}

// Asks for advice once, and takes it. Any hearing is left on stage.
pub fn take_advice(tab: BrowserTab) {
  tab.click("Ask the Old Gibbon")
  advised = marked(tab, "advised")
  if advised == called(tab) {
    tab.click("Name {advised[0]} as witness")
  } else {
    for name in advised { tab.click(name) }
  }
}

// Takes advice until the puzzle is solved.
pub fn follow_advice(tab: BrowserTab) {
  while tab.is_visible("Ask the Old Gibbon") {
    take_advice(tab)
    if tab.count(css(".speech")) > 0 { wait(3s) }
  }
}

// With nine monkeys, these leave three quarrels, Elm and Fig as a band, and Iris unheard. Each
// quarrel hides a double, so there's no room for Elm and Fig to be two more.
pub fn pair_everyone(tab: BrowserTab) {
  hear(tab, "Almond", "Bamboo")
  hear(tab, "Cassia", "Date")
  hear(tab, "Elm", "Fig")
  hear(tab, "Ginger", "Hazel")
}

// Takes the trial that `pair_everyone` began as far as its last hearing, which is left on stage.
pub fn begin_last_hearing(tab: BrowserTab) {
  propose(tab, "Fig")
  for name in ["Almond", "Bamboo", "Cassia", "Date", "Ginger", "Hazel"] { ask_witness(tab, name) }

  tab.click("Iris")
}

// Finishes that trial, on the last of its eleven sticks.
pub fn sort_the_rest(tab: BrowserTab) {
  begin_last_hearing(tab)
  wait(3s)
}
