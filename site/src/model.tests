// Plays the page at random, and after every step compares it with a slow, plain model. The model
// knows only what the speech bubbles have said, and shares no code with the rules.
import random { Rng }
import test_tabs { BrowserTab, css, wait }
import ./playing { called, marked, open_trial }

with test_tabs

const troop_names: List<Text> = ["Almond", "Bamboo", "Cassia", "Date", "Elm", "Fig", "Ginger"]

data Verdict { speaker: Text, about: Text, accuses: Bool }

// What the model knows of one trial, in one role.
data Notes {
  is_king: Bool,
  size: Int,
  verdicts: List<Verdict> = [],
  has_witness: Bool = false,
  is_aided: Bool = false,
}

fn Notes.monkeys(self) -> List<Text> { troop_names[..@size].map(monkey => copy monkey) }

// Each way that the doubles could be hiding, as a list of their names.
fn Notes.ways(self) -> List<List<Text>> {
  var subsets: List<List<Text>> = [[]]
  for monkey in @monkeys() { subsets += subsets.map(subset => subset + [monkey]) }

  subsets.filter(doubles => {
    0 < doubles.size < @size - doubles.size
      and @verdicts.all(it => doubles.has(it.speaker) or it.accuses == doubles.has(it.about))
  })
}

fn Notes.always_real(self) -> List<Text> {
  ways = @ways()
  @monkeys().filter(monkey => not ways.any(doubles => doubles.has(monkey)))
}

fn Notes.always_double(self) -> List<Text> {
  ways = @ways()
  @monkeys().filter(monkey => ways.all(doubles => doubles.has(monkey)))
}

fn Notes.is_solved(self) -> Bool { @has_witness and @ways().size == 1 }

fn Notes.write_down(edit self, said: [Verdict]) {
  for verdict in said {
    expect not @verdicts.any(it => it.speaker == verdict.speaker and it.about == verdict.about)
    @verdicts.push(verdict)
  }

  if @is_king and not @always_real().is_empty() { @has_witness = true }
}

fn Notes.name_witness(edit self, monkey: Text) {
  if @has_witness or @verdicts.is_empty() { return }
  if @always_real().has(monkey) { @has_witness = true } else { @is_aided = true }
}

fn bubbles(tab: BrowserTab) -> List<Verdict> {
  marked(tab, "speaking").filter_map(speaker => {
    words = try tab.texts(css("[aria-label={speaker}] .speech")).first()
    Verdict { speaker, about: words.cut(' ').0, accuses: words.ends_with("is a double!") }
  })
}

fn compare(tab: BrowserTab, notes: Notes) {
  (ways, exposed, hearings) = (notes.ways(), notes.always_double(), notes.verdicts.size / 2)
  trusted = if notes.has_witness { notes.always_real() } else { List<Text>() }
  expect tab.texts(css(".member .name")) == notes.monkeys()
  expect ways.size > 0 and tab.texts(css(".ways strong")) == ["{ways.size}"]
  expect tab.count(css(".record li")) == hearings and tab.count(css(".thread")) == hearings
  expect marked(tab, "trustworthy") == trusted and marked(tab, "exposed") == exposed
  expect tab.count(css(".halo")) == trusted.size and tab.count(css(".hair")) == exposed.size
  expect marked(tab, "witness").count(it => trusted.has(it)) == Int(notes.has_witness)

  // Those who are speaking keep their disguises on.
  suspects = marked(tab, "suspect")
  if not suspects.is_empty() and bubbles(tab).is_empty() { expect ways.has(suspects) }

  is_solved = notes.is_solved()
  expect tab.is_visible("costs a peach") == not (is_solved or notes.is_king or notes.is_aided)
  expect tab.count(css(".outcome")) == Int(is_solved)
  if is_solved and not notes.is_king {
    sticks = [2, 5, 8][notes.size / 2 - 1]
    expect tab.count(css(".outcome .won")) == 1 + Int(hearings <= sticks) + Int(not notes.is_aided)
  }
}

type Step =
  | press(Text)
  | name_witness
  | ask
  | reply(Int)
  | pause
  | start_over(is_sure: Bool)
  | swap_role
  | open(Int)
  | reload

// Most steps carry the trial on, so that many trials are finished.
fn choose_step(notes: Notes, edit dice: Rng) -> Step {
  match dice.below(40) {
    0 => :start_over(dice.below(2) == 0)
    1 | 2 => :swap_role
    3 | 4 => :open(3 + 2 * dice.below(3))
    5 => :ask
    6..=10 => :name_witness
    11 => :reload
    12..=15 => :pause
    16..=31 if notes.is_king => :reply(dice.below(4))
    else => :press(troop_names[dice.below(notes.size)])
  }
}

fn take_step(tab: BrowserTab, notes: Notes, step: Step) {
  match step {
    :press(monkey) => tab.press(monkey.first_bytes(1).lower_ascii())
    :name_witness => tab.press("w")
    :ask => if tab.is_visible("Ask the Old Gibbon") { tab.click("Ask the Old Gibbon") }
    :reply(place) => {
      button = css(".replies button:nth-child({place + 1})")
      if tab.count(button) == 1 { tab.press_in(button, "enter") }
    }
    :pause => wait(3s)
    :start_over(_) => tab.click("Start over")
    :swap_role => tab.click(if notes.is_king { "Be the judge" } else { "Be the King" })
    :open(size) => tab.click("{size} monkeys")
    :reload => {
      tab.reload()
      tab.click(if notes.is_king { "Be the King" } else { "Be the judge" })
      tab.click("{notes.size} monkeys")
    }
  }
}

// Start over has just been pressed. This answers its question, if there should be one.
fn is_discarded(tab: BrowserTab, notes: Notes, is_sure: Bool) -> Bool {
  hearings = notes.verdicts.size / 2
  should_ask = hearings >= 3 and not notes.is_solved()
  expect tab.is_visible("Start this trial over?") == should_ask
  if not should_ask { return true }
  expect tab.is_visible("{hearings} hearings would be lost.")
  tab.click(if is_sure { "Discard the game" } else { "Keep playing" })
  is_sure
}

// A session goes on until it has had a refused witness, advice, and the end of a trial in each
// role.
const parts_to_reach: List<Text> = [".suspect", ".advised", ".outcome .won", ".outcome .havoc"]

test "the page agrees with a plain model, whatever is pressed and whenever" {
  set_time_limit(120s)
  var dice = random.new(each(0..3))
  var notes = Notes { is_king: false, size: 5 }, left = Map<(Bool, Int), Notes>()
  var parts_seen = Set<Text>()
  tab = open_trial(notes.size)
  for count in 0..1000 {
    if count >= 200 and parts_seen.size == parts_to_reach.size { break }
    (step, on_stage, candidate) = (choose_step(notes, edit dice), bubbles(tab), called(tab).first())
    take_step(tab, notes, step)
    if bubbles(tab) != on_stage { notes.write_down(on_stage) }

    left[(notes.is_king, notes.size)] = notes
    (is_king, size) = (notes.is_king, notes.size)
    match step {
      :name_witness => if candidate is some(monkey) { notes.name_witness(monkey) }
      :ask => if tab.count(css(".advised")) > 0 { notes.is_aided = true }
      :start_over(is_sure) => if is_discarded(tab, notes, is_sure) {
        notes = Notes { is_king, size }
      }
      :swap_role => notes = left.get((not is_king, size)) else Notes { is_king: not is_king, size }
      :open(next) => notes = left.get((is_king, next)) else Notes { is_king, size: next }
      else => {}
    }

    compare(tab, notes)
    for part in parts_to_reach {
      if tab.count(css(part)) > 0 { parts_seen.add(part) }
    }
  }

  expect parts_seen == Set.of(parts_to_reach)
}
