import test_tabs { BrowserTab, css, wait }
import ./playing { ask_witness, marked, open_as_king, open_trial, pair_everyone, play_out, propose }
import ./rules/helpers { vouch }

with test_tabs

// The monkeys whose portraits have this part.
fn drawn_with(tab: BrowserTab, part: Str) -> List<Text> {
  tab.texts(css(".member .name")).filter(it => tab.count(css("[aria-label={it}] .{part}")) > 0)
}

fn described(tab: BrowserTab, monkey: Str) -> Text? {
  tab.attribute(css(".member[aria-label={monkey}]"), "aria-description")
}

test "a monkey in doubt gets no halo by vouching, or by being vouched for" {
  tab = open_as_king(5)
  tab.click(each("Both vouch", "Both accuse", "Only Almond accuses", "Only Bamboo accuses"))
  expect tab.count(css(".speech")) == 2
  expect drawn_with(tab, "halo") == [] and drawn_with(tab, "hair") == []
  wait(2s)
  expect drawn_with(tab, "halo") == [] and drawn_with(tab, "hair") == marked(tab, "exposed")
}

test "the trustworthy have halos, the witness has rays, and a double is only a hair" {
  tab = open_trial(9)
  pair_everyone(tab)
  expect drawn_with(tab, "halo") == [] and described(tab, "Elm") == "in doubt, in a band of 2"
  propose(tab, "Fig")
  ask_witness(tab, "Almond")
  expect drawn_with(tab, "halo") == ["Elm", "Fig"] and drawn_with(tab, "rays") == ["Fig"]
  expect drawn_with(tab, "hair") == ["Almond"] and not drawn_with(tab, "figure").has("Almond")
  expect ["Almond", "Bamboo", "Elm", "Fig"].map(monkey => described(tab, monkey) else "")
    == ["a double", "in doubt", "trustworthy", "your witness"]
}

test "a speaker's face and the color of its bubble go with its verdict" {
  tab = open_as_king(5)
  tab.click("Only Bamboo accuses")
  expect drawn_with(tab, "says-real") == ["Almond"] and drawn_with(tab, "says-double") == ["Bamboo"]

  // Both open their mouths, but one smiles with its eyes shut, and the other glares.
  expect drawn_with(tab, "mouth") == ["Almond", "Bamboo"]
  expect not drawn_with(tab, "eyes").has("Almond") and drawn_with(tab, "eyes").has("Bamboo")
}

fn scarf_hue(tab: BrowserTab, monkey: Str) -> Text {
  style = tab.attribute(css(".banded[aria-label={monkey}]"), "style") else panic("it has no band")
  rest = style.cut_text("--hue:").1 else panic("its scarf has no hue")
  rest.cut(';').0
}

test "a band shares a scarf, which another band of its size doesn't" {
  tab = open_as_king(9, replies: ["Both vouch", "Both vouch"])
  expect scarf_hue(tab, "Almond") == scarf_hue(tab, "Bamboo")
  expect scarf_hue(tab, "Cassia") == scarf_hue(tab, "Date")
  expect scarf_hue(tab, "Almond") != scarf_hue(tab, "Cassia")
}

fn are_told_apart(one_hue: Int, other_hue: Int) -> Bool {
  35 <= (one_hue - other_hue).floor_mod(360) <= 360 - 35
}

test "Bamboo's band and Iris's don't wear the same blue" {
  tab = open_trial(15)
  play_out(tab, "adefghklbcmnij")
  expect marked(tab, "banded") == ["Bamboo", "Cassia", "Iris", "Jujube"]
  hues = ["Bamboo", "Iris"].map(it => scarf_hue(tab, it).trim().to_int() else panic("no hue"))
  expect are_told_apart(hues[0], hues[1])
}

test "every band's scarf can be told from every other's" (pairs: List<(Monkey, Monkey)>) {
  var evidence = Evidence(15)
  for (first, second) in pairs {
    if first == second { continue }
    hearing = vouch(first, second)
    if evidence.allows(hearing) { evidence.record(hearing) }
    hues = bands.bands(evidence)
      .filter(band => band.size() > 1)
      .map(band => scarf_of(evidence, band)?.hue else panic("a band has no scarf"))
    for later, hue in hues {
      expect hues[..later].all(other => are_told_apart(hue, other))
    }
  }
}
