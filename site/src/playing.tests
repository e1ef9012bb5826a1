// Steps that the page tests share.
import test_tabs { BrowserTab, css, open_tab, wait }
import ./rules/riddles { Riddle }
import ./sound { Speaker, Tune }

pub data SilentSpeaker {}

pub SilentSpeaker is Speaker {
  fn ring(self, _tune: Tune, _after_seconds: F64) {}
}

// The King is cunning with 9 or 15 monkeys, so there the tests can work out what he'll say.
pub fn open_trial(size: Int, browser: Str = "tab") -> BrowserTab {
  tab = open_tab("/", browser: browser)

  // Sound needs Chromium, which is slower, so it's left to the tests that open the page themselves.
  tab.store(:local, "muted", "true")
  tab.click("{size} monkeys")
  tab
}

// The King never varies in a riddle.
pub fn open_riddle(riddle: Riddle, browser: Str = "tab") -> BrowserTab {
  tab = open_tab("/", browser: browser)
  tab.store(:local, "muted", "true")
  tab.click("Riddles")
  tab.click(tab_of(riddle))
  tab
}

pub fn tab_of(riddle: Riddle) -> Text { "{Int(riddle) + 1} {riddle.title}" }

pub fn hear(tab: BrowserTab, first: Str, second: Str) {
  tab.click(first)
  tab.click(second)
  wait(3s)
}

pub fn report(tab: BrowserTab) -> Text { tab.texts(css(".report")).join("") }

pub fn instruction(tab: BrowserTab) -> Text { tab.texts(css(".instruction")).join("") }

pub fn record(tab: BrowserTab) -> List<Text> { tab.texts(css(".record li")) }

pub fn ways(tab: BrowserTab) -> Text { tab.texts(css(".ways strong")).join("") }

pub fn sticks(tab: BrowserTab) -> Text { tab.texts(css(".incense figcaption")).join("") }

pub fn type_keys(tab: BrowserTab, letters: Str) {
  for letter in letters.chars { tab.press("{letter}") }
}

pub fn play_out(tab: BrowserTab, keys: Str) {
  type_keys(tab, keys)
  wait(3s)
}

// The King chooses a reply, and waits for it to be heard.
pub fn say(tab: BrowserTab, reply: Str) {
  tab.click(reply)
  wait(2s)
}

pub fn expect_score(tab: BrowserTab, ways_left: Str, sticks_left: Str) {
  expect ways(tab) == ways_left and sticks(tab) == "{sticks_left} incense sticks left"
}

// Slips the games that another browser has saved past this tab, as if it had been asleep.
pub fn miss_moves(tab: BrowserTab, awake: BrowserTab) {
  tab.hide()
  tab.store(:local, "trials", awake.stored(:local, "trials"), is_heard: false)
  tab.show()
}

// The tab sleeps while another gets this far in the trial of 9.
pub fn sleep_through(tab: BrowserTab, keys: Str) {
  awake = open_trial(9, browser: "awake")
  type_keys(awake, keys)
  miss_moves(tab, awake)
}

pub fn called(tab: BrowserTab) -> List<Text> { tab.texts(css(".member[aria-pressed=true] .name")) }

pub fn propose(tab: BrowserTab, name: Str) {
  tab.click(name)
  tab.click("Name {name} as witness")
}

pub fn marked(tab: BrowserTab, mark: Str) -> List<Text> { tab.texts(css(".member.{mark} .name")) }

// With nine monkeys, these leave three quarrels, Elm and Fig as a band, and Iris unheard. Each
// quarrel hides a double, so there's no room for Elm and Fig to be two more.
pub fn pair_everyone(tab: BrowserTab) {
  hear(tab, "Almond", "Bamboo")
  hear(tab, "Cassia", "Date")
  hear(tab, "Elm", "Fig")
  hear(tab, "Ginger", "Hazel")
}

pub fn ask_witness(tab: BrowserTab, about: Str) {
  tab.click(about)
  wait(3s)
}

// The card's buttons take no press until it has faded in.
pub fn choose_on_card(tab: BrowserTab, button: Str) {
  wait(2s)
  tab.click(button)
}

// Asks for advice and takes it, until the puzzle is solved.
pub fn follow_advice(tab: BrowserTab) {
  while tab.is_visible("Ask the Old Gibbon") {
    tab.click("Ask the Old Gibbon")
    advised = marked(tab, "advised")
    if advised == called(tab) {
      tab.click("Name {advised[0]} as witness")
    } else {
      for name in advised { tab.click(name) }

      wait(3s)
    }
  }
}

// Takes the trial that `pair_everyone` began as far as its last hearing, which is left on stage.
pub fn begin_last_hearing(tab: BrowserTab) {
  propose(tab, "Fig")
  for name in ["Almond", "Bamboo", "Cassia", "Date", "Ginger", "Hazel"] { ask_witness(tab, name) }

  tab.click("Iris")
}

// Finishes that trial, on the last of its eleven sticks.
pub fn sort_the_rest(tab: BrowserTab) {
  begin_last_hearing(tab)
  wait(3s)
}
