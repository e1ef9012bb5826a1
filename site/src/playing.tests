// Steps that the page tests share.
import test_tabs { BrowserTab, css, open_tab, wait }

// The King is cunning with 9 or 15 monkeys, so there the tests can work out what he'll say.
pub fn open_trial(size: Int) -> BrowserTab {
  tab = open_tab("/")
  tab.click("{size} monkeys")
  tab
}

pub fn hear(tab: BrowserTab, first: Str, second: Str) {
  tab.click(first)
  tab.click(second)
  wait(3s)
}

pub fn report(tab: BrowserTab) -> Text { tab.texts(css(".report")).join("") }

pub fn instruction(tab: BrowserTab) -> Text { tab.texts(css(".instruction")).join("") }

pub fn called(tab: BrowserTab) -> List<Text> { tab.texts(css(".member[aria-pressed=true] .name")) }
