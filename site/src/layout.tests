// What fits on a phone, and that nothing covers a monkey in any window. These tests all have the
// browser's usual font, and test/font_sizes.mjs tries larger ones.
import test_tabs { BoundingBox, BrowserTab, css, open_blank_tab, wait }
import ./names { initial }
import ./playing {
  begin_any_reply, flawless_game, follow_advice, hear, open_riddle, open_trial, report, say, tab_of,
  type_keys,
}
import ./rules/helpers { played }
import ./rules/plain { callable_pairs, keeps_the_win }
import ./rules/riddles { Riddle }

with test_tabs

// The look makes its controls taller on a touch screen, so that has less room than a narrow window.
fn open_on_touch_screen(size: Int) -> BrowserTab {
  blank = open_blank_tab()
  blank.add_touch_screen()
  open_trial(size)
}

fn is_inside(box: BoundingBox, width: Int, height: Int) -> Bool {
  0.0 <= box.x <= F64(width) - box.width and 0.0 <= box.y <= F64(height) - box.height
}

// The monkeys whose face or name is under any match for the selector.
fn covered_by(tab: BrowserTab, selector: Str) -> List<Text> {
  covers = tab.bounding_boxes(css(selector))
  expect not covers.is_empty()
  (monkeys, names) = (tab.bounding_boxes(css(".member")), tab.bounding_boxes(css(".member .name")))
  var covered = List<Text>()
  for place, name in tab.texts(css(".member .name")) {
    if covers.any(it => it.overlaps(monkeys[place]) or it.overlaps(names[place])) {
      covered.push(name)
    }
  }

  covered
}

fn expect_all_in_view(tab: BrowserTab, width: Int, height: Int) {
  expect covered_by(tab, ".prompt") == []
  expect is_inside(tab.bounding_box("Take back"), width, height)
  for part in [".member", ".member .name", ".sticks", ".prompt button"] {
    expect tab.bounding_boxes(css(part)).filter(box => not is_inside(box, width, height)) == []
  }
}

test "a phone shows the whole of each fresh trial, in either role" {
  set_time_limit(120s)
  (width, height) = each((390, 664), (360, 640))
  tab = if each(true, false) { open_on_touch_screen(3) } else { open_trial(3) }
  tab.resize(width, height)
  for part in ["Be the judge", "Be the King"] {
    tab.click(part)
    for size in [3, 5, 7, 9, 11, 13, 15] {
      tab.click("{size} monkeys")
      expect tab.count(css(".member")) == size
      expect_all_in_view(tab, width, height)
    }
  }
}

test "the largest troop fits a phone, with the incense in view" {
  tab = open_trial(15)
  tab.resize(360, 740)
  hear(tab, "Almond", "Olive")
  expect tab.texts(css(".sticks")) == ["19 of 20 incense sticks left"]
  expect tab.count(css(".clearing.square")) == 1 and not tab.overflows_horizontally(css("html"))
}

test "Take back stays where it is on a small phone, whatever the report" {
  set_time_limit(120s)
  tab = open_on_touch_screen(9)
  tab.resize(360, 640)
  place = tab.bounding_box("Take back")
  for keys in ["abcdefgh", "iw", "ew", "u", "u"] {
    type_keys(tab, keys)
    wait(3s)
    expect tab.bounding_box("Take back") == place
  }

  tab.tap("Take back")
  expect tab.is_visible("The hearing of Cassia and Date is taken back.")
}

test "the outcome card covers none of nine monkeys on a small phone" {
  tab = open_trial(9)
  tab.resize(360, 640)
  type_keys(tab, flawless_game)
  wait(5s)
  expect tab.is_visible("Sorted in 11 hearings")
  expect covered_by(tab, ".outcome") == []
  expect covered_by(tab, ".prompt") == []
}

// In pixels, as the makers of phones advise.
const smallest_target = 44.0

fn expect_room_for_everyone(tab: BrowserTab) {
  (monkeys, names) = (tab.bounding_boxes(css(".member")), tab.bounding_boxes(css(".member .name")))
  for place, monkey in monkeys {
    expect min(monkey.width, monkey.height) >= smallest_target
    for other in 0..monkeys.size {
      if other == place { continue }
      expect not monkey.overlaps(monkeys[other]) and not monkey.overlaps(names[other])
      expect not names[place].overlaps(names[other])
    }
  }
}

test "every fresh trial fits every phone, with room to tap each monkey and read its name" {
  set_time_limit(480s)
  tab = open_on_touch_screen(each(3, 5, 7, 9, 11, 13, 15))
  for part in ["Be the judge", "Be the King"] {
    tab.click(part)
    for width in [360, 375, 412, 480, 560, 640] {
      for height in [640, 700, 741, 1000] {
        tab.resize(width, height)
        expect_all_in_view(tab, width, height)
        expect_room_for_everyone(tab)
        expect not tab.overflows_horizontally(css("html"))
      }
    }
  }
}

test "every fresh riddle fits a phone" {
  set_time_limit(120s)
  riddle = each(Riddle.all)
  tab = open_on_touch_screen(3)
  tab.click("Riddles")
  tab.click(tab_of(riddle))
  for (width, height) in [(360, 640), (360, 741), (412, 741), (640, 640)] {
    tab.resize(width, height)
    expect_all_in_view(tab, width, height)
    expect_room_for_everyone(tab)
    expect not tab.overflows_horizontally(css("html"))
  }
}

// The last of these hearings gives the Old Gibbon a witness, and so a long report.
fn lie_at_length(tab: BrowserTab) {
  tab.click("Be the King")
  for _ in 0..11 { say(tab, "Both vouch") }
}

test "a long report doesn't cover the monkeys in half of a wide screen" {
  tab = open_trial(15)
  tab.resize(960, 700)
  lie_at_length(tab)
  expect covered_by(tab, ".prompt") == []
}

test "the prompt covers no monkey in any window that's wider than a phone" {
  set_time_limit(120s)
  tab = open_trial(15)
  if each(true, false) { lie_at_length(tab) } else { tab.click("Ask the Old Gibbon") }
  for width in [641, 900, 901, 1024, 1261, 1920] {
    for height in [500, 600, 768] {
      tab.resize(width, height)
      expect covered_by(tab, ".prompt") == []
    }
  }
}

test "the prompt covers no monkey in a riddle, where the tabs take two rows" {
  set_time_limit(120s)
  tab = open_riddle(:kings_last_hair)
  hear(tab, "Fig", "Mango")
  tab.click("Ask the Old Gibbon")
  expect report(tab).starts_with("“It’s too late")
  for (width, height) in [(641, 500), (901, 600), (1024, 768), (1261, 600), (1920, 768)] {
    tab.resize(width, height)
    expect covered_by(tab, ".prompt") == []
  }
}

// The clearing is at its narrowest beside the ledger at 901 by 600.
const wide_windows: List<(Int, Int)> = [
  (700, 600), (901, 600), (1366, 650), (1280, 800), (2560, 1440),
]

// These include windows that are too small for the page, which then scrolls.
const phones: List<(Int, Int)> = [
  (280, 650), (320, 480), (568, 320), (640, 640), (412, 915), (360, 600), (360, 640),
]

fn expect_nobody_covered(tab: BrowserTab) {
  for (width, height) in wide_windows + phones {
    tab.resize(width, height)

    // The monkeys glide to their new seats.
    wait(1s)
    expect covered_by(tab, ".prompt, .outcome") == []
  }
}

test "neither the prompt nor the card covers a monkey, as the judge sorts any troop" {
  set_time_limit(120s)
  tab = open_on_touch_screen(each(3, 5, 7, 9, 11, 13, 15))
  tab.click("Ask the Old Gibbon")
  expect_nobody_covered(tab)
  follow_advice(tab)
  expect tab.is_visible("Play again")
  expect_nobody_covered(tab)
}

test "no prompt, card or speech bubble covers a monkey, as the King plays any troop" {
  set_time_limit(120s)
  tab = open_on_touch_screen(each(3, 5, 7, 9, 11, 13, 15))
  tab.click("Be the King")
  tab.resize(360, 640)
  while not tab.is_visible("Play again") {
    begin_any_reply(tab)
    wait(1s)
    expect covered_by(tab, ".speech") == []
    wait(1s)
    expect covered_by(tab, ".prompt, .outcome") == []
    expect_room_for_everyone(tab)
  }

  expect_nobody_covered(tab)
}

test "neither the card nor the prompt covers anyone as the win slips away in Two Tangles" {
  set_time_limit(120s)
  (width, height) = each((360, 640), (700, 600), (1366, 650))
  tab = open_on_touch_screen(3)
  tab.resize(width, height)
  tab.click("Riddles")
  tab.click(tab_of(:two_tangles))
  for keys in ["bi", "ck", "kw"] {
    type_keys(tab, keys)
    wait(5s)
    expect covered_by(tab, ".prompt, .outcome") == []
  }

  expect tab.is_visible("The win slipped away at Bamboo with Iris.")
  expect_nobody_covered(tab)
}

test "neither the prompt nor the tallest card of any riddle covers a monkey" {
  set_time_limit(120s)
  riddle = each(Riddle.all)
  tab = open_on_touch_screen(3)
  tab.click("Riddles")
  tab.click(tab_of(riddle))
  game = played(riddle.size, riddle.given())
  losing = callable_pairs(game).first_where(pair => not keeps_the_win(game, pair, riddle.sticks))
    else panic("no pair loses")
  type_keys(tab, initial(losing.first) + initial(losing.second))
  follow_advice(tab)
  wait(5s)
  expect tab.count(css(".turning-point")) == 1
  expect_nobody_covered(tab)
}
