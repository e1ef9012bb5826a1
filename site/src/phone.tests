// The page's layout in a window that's at most 640 pixels wide.
import test_tabs { BoundingBox, BrowserTab, css, wait }
import ./playing { open_trial }

with test_tabs

fn is_inside(box: BoundingBox, width: Int, height: Int) -> Bool {
  0.0 <= box.x <= F64(width) - box.width and 0.0 <= box.y <= F64(height) - box.height
}

// The monkeys whose face or name is under any match for the selector.
fn covered_by(tab: BrowserTab, selector: Str) -> List<Text> {
  covers = tab.bounding_boxes(css(selector))
  (monkeys, names) = (tab.bounding_boxes(css(".member")), tab.bounding_boxes(css(".member .name")))
  var covered = List<Text>()
  for place, name in tab.texts(css(".member .name")) {
    if covers.any(it => it.overlaps(monkeys[place]) or it.overlaps(names[place])) {
      covered.push(name)
    }
  }

  covered
}

fn expect_all_in_view(tab: BrowserTab, width: Int, height: Int) {
  expect covered_by(tab, ".prompt") == []
  for part in [".member", ".member .name", ".sticks", ".prompt button"] {
    expect tab.bounding_boxes(css(part)).filter(box => not is_inside(box, width, height)) == []
  }
}

test "a phone shows the whole of each fresh trial, in either role" {
  set_time_limit(120s)
  (width, height) = each((390, 664), (360, 640))
  tab = open_trial(3)
  tab.resize(width, height)
  for part in ["Be the judge", "Be the King"] {
    tab.click(part)
    for size in [3, 5, 7, 9, 11, 13, 15] {
      tab.click("{size} monkeys")
      expect tab.count(css(".member")) == size
      expect_all_in_view(tab, width, height)
    }
  }
}

test "the outcome card covers none of nine monkeys on a small phone" {
  tab = open_trial(9)
  tab.resize(360, 640)
  for letter in "abcdefghewabcdghi".chars { tab.press("{letter}") }

  wait(5s)
  expect tab.is_visible("Sorted in 11 hearings")
  expect covered_by(tab, ".outcome") == []
  expect covered_by(tab, ".prompt") == []
}
