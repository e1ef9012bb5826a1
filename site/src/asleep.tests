// A tab that has missed another tab's moves.
import json
import test_tabs { BrowserTab, css, wait }
import ./playing {
  SilentSpeaker, expect_score, flawless_game, instruction, open_as_king, open_trial,
  peaches_on_card, play_out, record, report, say, type_keys,
}
import ./rules/paused { Paused }
import ./rules/puzzle { Puzzle }
import ./sound { Speaker }

with test_tabs, Speaker = SilentSpeaker {}

// Slips the games that another browser has saved past this tab, as if it had been asleep.
fn miss_moves(tab: BrowserTab, awake: BrowserTab) {
  tab.hide()
  tab.store(:local, "trials", awake.stored(:local, "trials"), is_heard: false)
  tab.show()
}

// The tab sleeps while another gets this far in the trial of 9.
fn sleep_through(tab: BrowserTab, keys: Str) {
  awake = open_trial(9, browser: "awake")
  type_keys(awake, keys)
  miss_moves(tab, awake)
}

test "after a sleep, advice is for the game as it stands, and loses none of it" {
  tab = open_trial(9)
  play_out(tab, "ab")
  sleep_through(tab, "abcdefgh")
  tab.click("Ask the Old Gibbon")
  expect report(tab).starts_with("“Name Elm.")
  for _ in 0..2 {
    expect_score(tab, "28", "7 of 11")
    tab.reload()
  }

  play_out(tab, "ewabcdghi")
  expect tab.is_visible("Sorted in 11 hearings") and peaches_on_card(tab) == 2
}

test "a King's reply that was meant for the older game does nothing" {
  replies = ["Both accuse", "Both accuse", "Both vouch", "Both accuse", "Both accuse"]
  tab = open_as_king(9, replies: replies[..1])
  miss_moves(tab, open_as_king(9, replies: replies, browser: "awake"))
  expect instruction(tab) == "What do Cassia and Date say?"
  tab.click("Both accuse")
  for _ in 0..2 {
    expect_score(tab, "16", "6 of 11")
    expect tab.count(css(".speech")) == 0 and instruction(tab) == "What do Elm and Bamboo say?"
    tab.reload()
  }
}

test "a yes to Start over that was meant for the older game does nothing" {
  tab = open_trial(9)
  play_out(tab, "abcdef")
  tab.click("Start over")
  expect tab.is_visible("3 hearings would be lost.")
  sleep_through(tab, "abcdefghewab")
  tab.click("Discard the game")
  for _ in 0..2 {
    expect_score(tab, "12", "5 of 11")
    expect tab.is_visible("Elm is your witness") and not tab.is_visible("Keep playing")
    tab.reload()
  }
}

test "a tab that slept through the latest hearings still asks before it discards them" {
  (tab, awake) = (open_trial(15), open_trial(15, browser: "awake"))
  play_out(awake, "abcdef")
  miss_moves(tab, awake)
  tab.click("Start over")
  expect tab.is_visible("3 hearings would be lost.")
}

test "a tab that slept through some hearings takes back only the latest of them" {
  tab = open_trial(9)
  type_keys(tab, "ab")
  wait(each(0s, 3s))
  sleep_through(tab, "abcdefgh")
  type_keys(tab, "u")
  expect report(tab) == "The hearing of Ginger and Hazel is taken back." and record(tab).size == 3
}

test "a tab that was asleep takes nothing back from a game that was solved meanwhile" {
  tab = open_trial(9)
  play_out(tab, "ab")
  sleep_through(tab, flawless_game)
  type_keys(tab, "u")
  expect tab.is_visible("Sorted in 11 hearings") and peaches_on_card(tab) == 3
  expect record(open_trial(9)).size == 11
}

test "a tab that slept through a taking back doesn't win the peach that it cost" {
  (before, missed, after) =
    each(("abcd", "abcdegu", "efghewabcdghi"), ("abcdefghe", "abcdefghacu", "wewabcdghi"))

  tab = open_trial(9)
  play_out(tab, before)
  sleep_through(tab, missed)
  play_out(tab, after)
  expect tab.is_visible("Sorted in 11 hearings") and peaches_on_card(tab) == 2
}

// A game of the trial of 9: the keys that the judge types, or the King's replies.
type Moves = keys(Text) | replies(List<Text>)

// What a tab is doing as it falls asleep. It may be in a hearing, or in Start over's question.
type Doing = nothing | hearing | asking

const kings_game: List<Text> = ["Both accuse", "Both vouch", "Both accuse"]

// Each row is a tab's own game, what it's doing, and the game that's saved while it sleeps.
table Nap      | own: Moves                | doing: Doing | missed: Moves {
  early        | :keys("ab")               | :nothing     | :keys("abcdefgh")
  on_stage     | :keys("ab")               | :hearing     | :keys("abcdefgh")
  short_game   | :keys("ab")               | :nothing     | :keys("abcd")
  since_solved | :keys("ab")               | :nothing     | :keys(flawless_game)
  last_hearing | :keys(flawless_game)      | :hearing     | :keys("acbd")
  on_card      | :keys(flawless_game)      | :nothing     | :keys("acbd")
  asking       | :keys("abcdef")           | :asking      | :keys("abcdefghewab")
  as_king      | :replies(["Both accuse"]) | :nothing     | :replies(kings_game)
}

fn open_after(moves: Moves, browser: Str) -> BrowserTab {
  match moves {
    :keys(keys) => {
      tab = open_trial(9, browser: browser)
      type_keys(tab, keys)
      tab
    }
    :replies(replies) => open_as_king(9, replies: replies, browser: browser)
  }
}

fn wake_from(nap: Nap, awake: BrowserTab, browser: Str) -> BrowserTab {
  tab = open_after(nap.own, browser)
  if nap.doing != :hearing { wait(4s) }
  if nap.doing == :asking { tab.click("Start over") }
  miss_moves(tab, awake)
  tab
}

// The name of every control that can be pressed, which the screen writes as `[Name, on: words]`.
fn controls(tab: BrowserTab) -> List<Text> {
  if tab.count(css("dialog")) > 0 { return tab.texts(css("dialog button")) }
  screen = tab.screen()
  written = screen.split('[').list()[1..].map(rest => Text(rest.cut(']').0))
  written.map(it => Text(it.cut(':').0.cut(',').0)).filter(name => tab.is_enabled(name))
}

fn saved_games(tab: BrowserTab) -> Paused {
  json.decode<Paused>(tab.stored(:local, "trials") else "")
}

test "whatever is pressed in a tab that was asleep, only Take back removes a hearing, and just one" {
  set_time_limit(120s)
  nap = each(Nap.all)
  puzzle = Puzzle.trial(if nap.own is :replies(_) { :king } else { :judge }, :palace)
  awake = open_after(nap.missed, "awake")
  newer = saved_games(awake).left_at(puzzle) else panic("the other tab saved this game")
  var harmful = List<Text>()
  for control in controls(wake_from(nap, awake, "first")) {
    tab = wake_from(nap, awake, control)
    tab.click(control)
    wait(3s)
    kept = newer.hearings[..newer.hearings.size - Int(control == "Take back")]
    now = saved_games(tab).left_at(puzzle) else panic("a saved game is never removed")
    if not now.hearings.starts_with(kept) { harmful.push(control) }
    tab.close()
  }

  expect harmful == []
}

test "Start over and Play again only show a newer game that's short or solved, and then work" {
  (nap, control, hearings) = each(
    (Nap.short_game, "Start over", 2),
    (:since_solved, "Start over", 11),
    (:on_card, "Play again", 2),
  )
  tab = wake_from(nap, open_after(nap.missed, "awake"), "tab")
  tab.click(control)
  expect record(tab).size == hearings and not tab.is_visible("Keep playing")
  wait(1s)
  tab.click("Start over")
  expect record(tab) == []
}

test "a reply or a yes still counts if the moves that were missed were in another game" {
  is_reply = each(true, false)
  (tab, awake) = (
    open_as_king(9, replies: ["Both accuse", "Both accuse", "Both vouch"]),
    open_trial(15, browser: "awake"),
  )
  if not is_reply { tab.click("Start over") }
  awake.store(:local, "trials", tab.stored(:local, "trials"))
  type_keys(awake, "ab")
  miss_moves(tab, awake)
  say(tab, if is_reply { "Both accuse" } else { "Discard the game" })
  expect record(tab).size == (if is_reply { 4 } else { 0 })
  for control in ["Be the judge", "15 monkeys"] { tab.click(control) }

  expect record(tab).size == 1
}

test "a game that's opened after a sleep is shown as it stands" {
  tab = open_trial(15)
  sleep_through(tab, "abcd")
  tab.click("9 monkeys")
  expect record(tab).size == 2
}
