// Finding the witness is the player's job, so a monkey who's proved real looks like any other.
import json
import test_tabs { BrowserTab, css }
import ./names { initial, name }
import ./playing { hear, instruction, marked, open_riddle, open_trial, record, report }
import ./rules/hearing { Hearing }
import ./rules/helpers { heard, played, quarrel, vouch }
import ./rules/paused { Paused }
import ./rules/riddles { Riddle }
import ./rules/troop { Monkey }

with test_tabs

const telling_attributes: List<Text> = [
  "class", "title", "role", "disabled", "tabindex", "aria-label", "aria-description",
  "aria-describedby", "aria-disabled", "aria-pressed", "aria-current", "aria-hidden",
]

// These attributes of the element and of all that's in it, with a line for each element.
fn outline(tab: BrowserTab, selector: Str, attributes: [Text]) -> List<Text> {
  present = attributes.filter(it => tab.count(css("{selector}[{it}], {selector} [{it}]")) > 0)
  own = present.filter_map(it => "{it}={try tab.attribute(css(selector), it)}")
  children = tab.count(css("{selector} > *"))
  var lines: List<Text> = ["{own.join(" ")} children={children}"]
  if present.is_empty() { return lines }
  for place in 1..=children {
    lines += outline(tab, "{selector} > :nth-child({place})", present)
  }

  lines
}

fn look_of(tab: BrowserTab, selector: Str, attributes: [Text]) -> List<Text> {
  tab.texts(css(selector)) + outline(tab, selector, attributes)
}

fn look_of_elm(tab: BrowserTab) -> List<Text> {
  parts = [".member[aria-label=Elm]", ".instruction", ".actions"]
  parts.flat_map(part => look_of(tab, part, telling_attributes + ["style", "fill", "d"]))
}

test "Elm, the instruction and the button are the same before and after Elm is proved real" {
  set_time_limit(120s)
  tab = open_trial(9)
  hear(tab, "Almond", "Bamboo")
  hear(tab, "Cassia", "Date")
  var looks = List<List<Text>>()
  for (first, second, ways) in [("Elm", "Fig", "49"), ("Ginger", "Hazel", "28")] {
    hear(tab, first, second)
    expect tab.texts(css(".ways strong")) == [ways]
    seated = look_of_elm(tab)
    tab.click("Elm")
    expect instruction(tab) == "Call a partner for Elm, or name your witness."
    expect tab.is_enabled("Name Elm as witness")
    looks.push(seated + look_of_elm(tab))
    tab.click("Elm")
  }

  expect looks[0] == looks[1]
  expect report(tab) == "Ginger and Hazel accuse each other, so at least one of them is a double."
  expect not tab.has_text(css(".heckler"), "Elm")
}

// How the monkey looks, and how the prompt offers it, without its name or the size of its band.
fn look_when_called(tab: BrowserTab, monkey: Monkey) -> List<Text> {
  member = ".member[aria-label={name(monkey)}]"
  band = tab.texts(css("{member} .band")).first() else "1"
  seated = look_of(tab, member, telling_attributes)
  elsewhere = tab.texts(css("header, .report, aside"))
  tab.press(initial(monkey))
  expect tab.texts(css("header, .report, aside")) == elsewhere
  called = [member, ".instruction", ".actions"].flat_map(it => look_of(tab, it, telling_attributes))
  tab.press(initial(monkey))
  (seated + called).map(line => {
    line.replace(name(monkey), "X").replace("of {band}", "of N").replace("X {band}", "X N")
  })
}

// Each is a game of five monkeys, with those whom it proves real.
fn games() -> List<(List<Hearing>, List<Monkey>)> {
  [
    ([vouch(0, 1)], []),
    ([quarrel(0, 1), quarrel(2, 3)], [4]),
    ([vouch(0, 1), quarrel(2, 3)], [0, 1]),
    ([vouch(0, 1), vouch(1, 2)], [0, 1, 2]),
    ([heard(0, 1, :first_accuses), heard(2, 3, :second_accuses)], [0, 3, 4]),
  ]
}

test "however a monkey was proved real, only being in a band changes how it's shown" {
  set_time_limit(120s)
  var looks = Map<Bool, List<Text>>()
  tab = open_trial(5)
  for (hearings, proved) in games() {
    game = played(5, hearings)
    expect game.monkeys().filter(monkey => game.evidence.proves(monkey, :real)) == proved
    var paused = Paused {}
    paused.trials[(:judge, :orchard)] = game.transcript()
    tab.store(:local, "trials", json.encode(paused))
    expect record(tab).size == hearings.size

    for monkey in game.marked(:unknown) {
      look = look_when_called(tab, monkey)
      expect looks.get_or_insert(marked(tab, "banded").has(name(monkey)), look) == look
    }
  }
}

test "in every riddle with no sticks, those who would do as the witness are shown like the rest" {
  set_time_limit(120s)
  riddle = each(Riddle.all.filter(riddle => riddle.sticks == 0))
  var looks = Map<Bool, List<Text>>()
  tab = open_riddle(riddle)
  for monkey in played(riddle.size, riddle.given()).marked(:unknown) {
    look = look_when_called(tab, monkey)
    expect looks.get_or_insert(marked(tab, "banded").has(name(monkey)), look) == look
  }
}

// All that the page says beside the clearing after a first hearing, without the names and the ways.
fn words_after(first: Str, second: Str) -> List<Text> {
  tab = open_riddle(:two_bands_and_a_quarrel, browser: first + second)
  hear(tab, first, second)
  ways = tab.texts(css(".ways strong"))[0]
  parts = ["header", ".prompt", ".heckler", ".incense", ".ways"]
  lines = parts.flat_map(part => look_of(tab, part, ["class", "aria-description"]))
  lines.map(line => line.replace("{first} and {second}", "They").replace(ways, "N"))
}

test "nothing on the page tells a pair that loses a riddle from one that keeps the win" {
  set_time_limit(120s)
  expect words_after("Almond", "Ginger") == words_after("Almond", "Cassia")
}
