// What a press does as the card arrives.
import test_tabs { BoundingBox, BrowserTab, css, open_blank_tab, wait }
import ./playing { open_trial, record, type_keys }

with test_tabs

const judge_hearing_time = 2600ms

fn on_last_hearing(width: Int, height: Int) -> BrowserTab {
  tab = open_trial(9)
  tab.resize(width, height)
  type_keys(tab, "abcdefghewabcdghi")
  tab
}

// Whatever is at this point of the window gets the click.
fn click_at(tab: BrowserTab, x: F64, y: F64) {
  tab.point_at(css("html"), x, y)
  tab.pointer_down()
  tab.pointer_up()
}

fn tap_at(tab: BrowserTab, x: F64, y: F64) {
  tab.finger_down(css("html"), x, y)
  tab.finger_up()
}

fn middle(box: BoundingBox) -> (F64, F64) { (box.x + box.width / 2.0, box.y + box.height / 2.0) }

fn expect_flawless_card(tab: BrowserTab) {
  wait(2s)
  expect tab.is_visible("Sorted in 11 hearings") and tab.count(css(".outcome .won")) == 3
  expect record(tab).size == 11
}

test "a click where Iris's face was, just after the last hearing, leaves the game alone" {
  tab = on_last_hearing(1280, 800)
  wait(judge_hearing_time + each(50ms, 200ms, 450ms))
  click_at(tab, 551.0, 363.0)
  expect_flawless_card(tab)
}

test "so does Enter" {
  tab = on_last_hearing(1280, 800)
  wait(judge_hearing_time + 200ms)
  tab.press("enter")
  expect_flawless_card(tab)
}

test "so does a tap where Elm's feet were, on a phone" {
  open_blank_tab().add_touch_screen()
  tab = on_last_hearing(390, 664)
  wait(2s)
  elm = tab.bounding_box("Elm")
  wait(judge_hearing_time - 2s + each(50ms, 200ms, 450ms))
  tap_at(tab, middle(elm).0, elm.y + 0.9 * elm.height)
  expect_flawless_card(tab)
}

test "two seconds after the end, Enter opens the next trial" {
  tab = on_last_hearing(1280, 800)
  wait(judge_hearing_time + 2s)
  tab.press("enter")
  expect tab.is_visible("The Peach Banquet")
}

test "and Play again works at the first click" {
  tab = on_last_hearing(1280, 800)
  wait(judge_hearing_time + 2s)
  (x, y) = middle(tab.bounding_box("Play again"))
  click_at(tab, x, y)
  expect record(tab) == [] and tab.is_visible("The Dragon’s Palace")
}
