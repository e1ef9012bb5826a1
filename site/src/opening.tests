// Which game the page opens at.
import random
import test_tabs { BrowserTab, css, open_blank_tab, open_tab, wait }
import ./playing {
  begin_any_reply, best, called, choose_on_card, chosen_part, expect_score, flawless_game,
  follow_advice, has_card, hear, marked, open_as_king, open_riddle, open_trial, peaches_on_tabs,
  play_out, propose, record, tab_of, take_advice, title, type_keys, ways,
}

with test_tabs

test "the page reopens at the game that was under way, with the hearing on stage written down" {
  tab = open_as_king(3)
  tab.click("9 monkeys")
  tab.click("Only Almond accuses")
  tab.close()

  later = open_tab("/")
  expect later.is_visible("Trial 4 · You are the King") and marked(later, "exposed") == ["Bamboo"]
}

test "the page reopens at the latest move, whether that was in a riddle or a trial" {
  tab = open_trial(9)
  hear(tab, "Almond", "Bamboo")
  tab.click("Riddles")
  propose(tab, "Almond")
  tab.reload()
  expect title(tab) == "The Odd One Out" and not tab.is_visible("costs a peach")
  tab.click("Be the judge")
  tab.click("9 monkeys")
  hear(tab, "Cassia", "Date")
  tab.reload()
  expect title(tab) == "The Dragon’s Palace" and record(tab).size == 2
}

test "once a trial is solved, the page reopens at the first that's unsolved" {
  tab = open_tab("/")
  follow_advice(tab)
  choose_on_card(tab, "Next trial")
  tab.reload()
  expect tab.is_visible("Mischief in the Orchard") and peaches_on_tabs(tab)[0] == 2
}

test "a solved riddle outlasts a reload, and the riddles then open at the first that's unsolved" {
  tab = open_riddle(:odd_one_out)
  type_keys(tab, "adcw")
  tab.reload()
  expect title(tab) == "Three at the Waterfall"
  tab.click("Riddles")
  expect title(tab) == "No Room for Two"
  tab.click("1 The Odd One Out")
  expect marked(tab, "witness") == ["Cassia"] and called(tab) == []
  expect tab.is_visible("The win slipped away at Almond with Date.")
}

test "once every trial is solved the page opens at the first, until one is started over" {
  set_time_limit(120s)
  tab = open_trial(3)
  for size in [3, 5, 7, 9, 11, 13, 15] {
    tab.click("{size} monkeys")
    follow_advice(tab)
  }

  tab.reload()
  expect title(tab) == "Three at the Waterfall" and has_card(tab)
  expect peaches_on_tabs(tab) == [2, 2, 2, 2, 2, 2, 2]
  for control in ["9 monkeys", "Start over"] { tab.click(control) }

  tab.reload()
  expect title(tab) == "The Dragon’s Palace" and ways(tab) == "255"
  expect best(tab) == ["Your best: 2 peaches, 11 hearings"]
}

test "after a reload in a riddle, the King's part opens at the first trial that's unsolved" {
  tab = open_trial(3)
  follow_advice(tab)
  for control in ["9 monkeys", "Riddles", tab_of(:let_them_quarrel)] { tab.click(control) }

  play_out(tab, "ad")
  tab.reload()
  tab.click("Be the King")
  expect tab.is_visible("Trial 2 · You are the King")
  expect_score(tab, "15", "5 of 5")
}

test "after leaving during a last hearing, the page opens at the first trial that's unsolved" {
  left = open_trial(9)
  type_keys(left, flawless_game)
  expect left.count(css(".speech")) == 2
  left.close()
  open_tab("/").close()

  tab = open_tab("/")
  expect title(tab) == "Three at the Waterfall"
    and tab.count(css("[role=tab]:nth-child(4) .won")) == 3
  tab.click("9 monkeys")
  expect tab.is_visible("Sorted in 11 hearings")
}

test "a game that ends in one tab doesn't make the page forget a later move in another" {
  (one, other) = (open_trial(9), open_trial(15))
  type_keys(one, flawless_game)
  type_keys(other, "ab")
  wait(3s)
  other.reload()
  expect title(other) == "Havoc in Heaven"
  expect_score(other, "10,572", "19 of 20")
}

// A game that can be solved by following the Old Gibbon, or by always vouching as the King.
data Played { part: Text, tab_name: Text, title: Text }

const games: List<Played> = [
  Played { part: "Be the judge", tab_name: "3 monkeys", title: "Three at the Waterfall" },
  Played { part: "Be the judge", tab_name: "5 monkeys", title: "Mischief in the Orchard" },
  Played { part: "Be the King", tab_name: "5 monkeys", title: "Mischief in the Orchard" },
  Played { part: "Riddles", tab_name: "5 Let Them Quarrel", title: "Let Them Quarrel" },
]

fn go_to(tab: BrowserTab, game: Played) {
  tab.click(game.part)
  tab.click(game.tab_name)
}

// Makes one move, and leaves any hearing on stage.
fn make_move(tab: BrowserTab) {
  if has_card(tab) {
    tab.click("Start over")
  } else if tab.is_visible("Both vouch") {
    begin_any_reply(tab)
  } else {
    take_advice(tab)
  }
}

// A copy of the browser can look at any game without disturbing the tabs.
fn copy_of(tab: BrowserTab) -> BrowserTab {
  twin = open_blank_tab(browser: "copy")
  for key in ["trials", "peaches", "muted"] { twin.store(:local, key, tab.stored(:local, key)) }

  twin.visit("/")
  twin
}

test "whichever tabs move, wait or are left, the page opens at the latest move or an unsolved trial" {
  set_time_limit(480s)
  var dice = random.new(each(0..4))
  tabs = [open_trial(3), open_trial(3)]
  var ever_solved = Set<Int>()
  for _ in 0..30 {
    (tab, latest) = (tabs[dice.below(2)], dice.below(games.size))
    go_to(tab, games[latest])
    make_move(tab)
    match dice.below(3) {
      0 => tab.reload()
      1 => wait(3s)
      else => {}
    }

    // The first visit may show a card.
    twin = copy_of(tab)
    twin.reload()
    opened = (chosen_part(twin), title(twin))
    go_to(twin, games[latest])
    if has_card(twin) {
      ever_solved.add(latest)
      unsolved = [0, 1].first_where(game => not ever_solved.has(game))
      expect opened
        == ("Be the judge", unsolved.map(game => copy games[game].title) else "The Iron Bridge")
    } else {
      expect opened == (games[latest].part, games[latest].title)
    }

    twin.close()
  }

  expect ever_solved.size >= 2
}
