// What a press does as the card arrives.
import test_tabs { BoundingBox, BrowserTab, becomes_true, css, open_blank_tab, wait }
import ./playing { flawless_game, has_card, open_trial, peaches_on_card, record, type_keys }

with test_tabs

const judge_hearing_time = 2600ms

fn on_last_hearing(width: Int, height: Int) -> BrowserTab {
  tab = open_trial(9)
  tab.resize(width, height)
  type_keys(tab, flawless_game)
  tab
}

// Whatever is at this point of the window gets the click.
fn click_at(tab: BrowserTab, x: F64, y: F64) {
  tab.point_at(css("html"), x, y)
  tab.pointer_down()
  tab.pointer_up()
}

fn tap_at(tab: BrowserTab, x: F64, y: F64) {
  tab.finger_down(css("html"), x, y)
  tab.finger_up()
}

fn middle(box: BoundingBox) -> (F64, F64) { (box.x + box.width / 2.0, box.y + box.height / 2.0) }

fn expect_flawless_card(tab: BrowserTab) {
  wait(2s)
  expect tab.is_visible("Sorted in 11 hearings") and peaches_on_card(tab) == 3
  expect record(tab).size == 11
}

test "a click where Iris's face was, just after the last hearing, leaves the game alone" {
  tab = on_last_hearing(1280, 800)
  wait(judge_hearing_time + each(50ms, 200ms, 450ms))
  click_at(tab, 551.0, 363.0)
  expect_flawless_card(tab)
}

test "Enter, just after the last hearing, leaves the game alone" {
  tab = on_last_hearing(1280, 800)
  wait(judge_hearing_time + 200ms)
  tab.press("enter")
  expect_flawless_card(tab)
}

test "a tap where Elm's feet were, just after the last hearing, leaves the game alone" {
  open_blank_tab().add_touch_screen()
  tab = on_last_hearing(390, 664)
  wait(2s)
  elm = tab.bounding_box("Elm")
  wait(judge_hearing_time - 2s + each(50ms, 200ms, 450ms))
  tap_at(tab, middle(elm).0, elm.y + 0.9 * elm.height)
  expect_flawless_card(tab)
}

test "two seconds after the last hearing, Enter opens the next trial" {
  tab = on_last_hearing(1280, 800)
  wait(judge_hearing_time + 2s)
  tab.press("enter")
  expect tab.is_visible("The Peach Banquet")
}

test "two seconds after the last hearing, Play again works at the first click" {
  tab = on_last_hearing(1280, 800)
  wait(judge_hearing_time + 2s)
  (x, y) = middle(tab.bounding_box("Play again"))
  click_at(tab, x, y)
  expect record(tab) == [] and tab.is_visible("The Dragon’s Palace")
}

// Each way that the card can come to be on the page.
type Arrival = waited | cut_short | as_king | riddle | other_tab | revisited

// Returns the tab at the moment that its card is drawn.
fn arrive(arrival: Arrival, is_motion_reduced: Bool, browser: Str) -> BrowserTab {
  tab = open_trial(9, browser: browser)
  tab.set_reduced_motion(is_motion_reduced)
  tab.set_frame_rate(10)
  match arrival {
    :waited => {
      type_keys(tab, flawless_game)
      wait(judge_hearing_time)
    }
    :cut_short => type_keys(tab, "{flawless_game}a")
    :as_king => {
      for control in ["Be the King", "3 monkeys", "Both vouch"] { tab.click(control) }
    }
    :riddle => {
      tab.click("Riddles")
      type_keys(tab, "cw")
    }
    :other_tab => type_keys(open_trial(9, browser: browser), flawless_game)
    :revisited => {
      type_keys(tab, flawless_game)
      for control in ["3 monkeys", "9 monkeys"] { tab.click(control) }
    }
  }

  expect becomes_true(2s, () => has_card(tab))
  tab
}

type Press = click(button: Int) | tap(button: Int) | key(Text)

fn try_press(tab: BrowserTab, press: Press) {
  middles = tab.bounding_boxes(css(".outcome button")).map(middle)
  match press {
    :click(button) => click_at(tab, middles[button].0, middles[button].1)
    :tap(button) => tap_at(tab, middles[button].0, middles[button].1)
    :key(key) => tab.press(key)
  }
}

// Presses every tenth of a second until that works. The card grows as it fades in, so it's in full
// view once it's as large as one that has been left alone.
fn expect_to_work_only_in_view(arrival: Arrival, press: Press, is_motion_reduced: Bool = false) {
  left_alone = arrive(arrival, is_motion_reduced, "left alone")
  wait(2s)
  full_width = left_alone.bounding_box(css(".outcome")).width
  left_alone.close()

  tab = arrive(arrival, is_motion_reduced, "pressed")
  for tenths in 0..=20 {
    width = tab.bounding_box(css(".outcome")).width
    try_press(tab, press)
    if not has_card(tab) {
      expect tenths >= 5 and width >= 0.99 * full_width
      return
    }

    wait(100ms)
  }

  expect not has_card(tab)
}

test "however the card arrives, a button works only in full view, and not for half a second" {
  set_time_limit(120s)
  expect_to_work_only_in_view(each(Arrival.all), each(Press.click(0), :tap(1)))
}

test "a key works on the card's focused button only in full view, and not for half a second" {
  set_time_limit(120s)
  expect_to_work_only_in_view(each(Arrival.waited, :as_king, :riddle), :key(each("enter", "space")))
}

test "with reduced motion the card is in view at once, but its buttons still wait half a second" {
  set_time_limit(120s)
  expect_to_work_only_in_view(:waited, each(Press.click(0), :key("enter")), is_motion_reduced: true)
}

test "a press that begins before the card is in view does nothing, however long it's held" {
  tab = arrive(:waited, false, "tab")
  wait(200ms)
  if each(true, false) {
    (x, y) = middle(tab.bounding_box("Play again"))
    tab.point_at(css("html"), x, y)
    tab.pointer_down()
    wait(2s)
    tab.pointer_up()
  } else {
    key = each("space", "enter")
    tab.key_down(key)
    wait(2s)
    tab.key_repeat(key)
    tab.key_up(key)
  }

  expect_flawless_card(tab)
}

test "a game that ends in a hidden tab has its half second once the tab is shown" {
  tab = on_last_hearing(1280, 800)
  tab.hide()
  wait(1m)
  tab.show()
  tab.press("enter")
  expect_flawless_card(tab)
}
