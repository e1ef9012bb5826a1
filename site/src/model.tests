// Plays the page at random, and after every step compares it with a slow, plain model. The model
// knows only what the speech bubbles have said, and shares no code with the rules.
import random { Rng }
import test_tabs { BrowserTab, css, wait }
import ./playing { called, marked, open_trial, peaches_on_card, report, ways }

with test_tabs

const troop_names: List<Text> = ["Almond", "Bamboo", "Cassia", "Date", "Elm", "Fig", "Ginger"]

data Verdict { speaker: Text, about: Text, accuses: Bool }

table Part | button: Str {
  judge    | "Be the judge"
  king     | "Be the King"
  riddles  | "Riddles"
}

// What the model knows of one trial in one role, or of one riddle.
data Notes {
  part: Part,
  size: Int,
  sticks: Int,
  // The number of hearings that it began with.
  given: Int = 0,
  verdicts: List<Verdict> = [],
  has_witness: Bool = false,
  // The witness whom the judge named last.
  named: Text = "",
  is_aided: Bool = false,
  // The first pair after whom a riddle's win wasn't sure.
  lost_at: List<Text> = [],
}

fn said_by(one: Str, other: Str, one_accuses: Bool, other_accuses: Bool) -> List<Verdict> {
  [
    Verdict { speaker: one, about: other, accuses: one_accuses },
    Verdict { speaker: other, about: one, accuses: other_accuses },
  ]
}

// It knows two of the riddles, which it tells apart by their size.
fn fresh(part: Part, size: Int) -> Notes {
  if part != :riddles { return Notes { part, size, sticks: [2, 5, 8][size / 2 - 1] } }
  verdicts = if size == 5 {
    said_by("Almond", "Bamboo", true, true) + said_by("Date", "Elm", true, true)
  } else {
    said_by("Bamboo", "Cassia", true, true) + said_by("Elm", "Fig", true, true)
  }

  Notes { part, size, sticks: if size == 5 { 0 } else { 1 }, given: 2, verdicts }
}

fn Notes.tab_name(self) -> Text {
  if @part != :riddles { return "{@size} monkeys" }
  if @size == 5 { "1 The Odd One Out" } else { "5 Let Them Quarrel" }
}

fn Notes.is_king(self) -> Bool { @part == :king }

fn Notes.own_hearings(self) -> Int { @verdicts.size / 2 - @given }

fn Notes.monkeys(self) -> List<Text> { troop_names[..@size].map(monkey => copy monkey) }

// Each list of doubles that would fit the verdicts, if there were no limit.
fn Notes.fitting(self) -> List<List<Text>> {
  var subsets: List<List<Text>> = [[]]
  for monkey in @monkeys() { subsets += subsets.map(subset => subset + [monkey]) }

  subsets.filter(doubles => {
    @verdicts.all(it => doubles.has(it.speaker) or it.accuses == doubles.has(it.about))
  })
}

// Each way that the doubles could be hiding, as a list of their names.
fn Notes.ways(self) -> List<List<Text>> {
  @fitting().filter(doubles => 0 < doubles.size < @size - doubles.size)
}

fn Notes.always_real(self) -> List<Text> {
  ways = @ways()
  @monkeys().filter(monkey => not ways.any(doubles => doubles.has(monkey)))
}

fn Notes.always_double(self) -> List<Text> {
  ways = @ways()
  @monkeys().filter(monkey => ways.all(doubles => doubles.has(monkey)))
}

fn Notes.is_solved(self) -> Bool { @has_witness and (@part == :riddles or @ways().size == 1) }

// The notes as they'd be after each reply that these two could give.
fn Notes.sequels(self, one: Str, other: Str) -> List<Notes> {
  replies = [(false, false), (true, true), (true, false), (false, true)]
  all = replies.map(((a, b)) => Notes { ..self, verdicts: @verdicts + said_by(one, other, a, b) })
  all.filter(sequel => not sequel.ways().is_empty())
}

fn Notes.is_sure(self) -> Bool {
  if @own_hearings() > @sticks { return false }
  if not @always_real().is_empty() { return true }
  @own_hearings() < @sticks and @monkeys().any(one => {
    @monkeys().any(other => one < other and @sequels(one, other).all(it => it.is_sure()))
  })
}

// In a riddle, the King keeps the most ways that he can without letting the judge off.
fn Notes.expect_punishment(self, said: [Verdict]) {
  all = @sequels(said[0].speaker, said[1].speaker)
  unsure = all.filter(sequel => not sequel.is_sure())
  chosen = (if unsure.is_empty() { all } else { unsure }).max_by(sequel => sequel.ways().size)
  expect chosen?.verdicts == @verdicts + said
}

fn Notes.write_down(edit self, said: [Verdict]) {
  if @part == :riddles and not said.is_empty() {
    expect not @has_witness
    @expect_punishment(said)
  }

  for verdict in said {
    expect not @verdicts.any(it => it.speaker == verdict.speaker and it.about == verdict.about)
    @verdicts.push(verdict)
  }

  if @is_king() and not @always_real().is_empty() { @has_witness = true }
  if @part == :riddles and @lost_at.is_empty() and not @is_sure() {
    @lost_at = said.map(verdict => copy verdict.speaker)
  }
}

fn Notes.name_witness(edit self, monkey: Text, answer: Str) {
  if @has_witness or @verdicts.is_empty() { return }
  if @always_real().has(monkey) {
    @has_witness = true
    @named = monkey
    fewest =
      @fitting().filter(it => it.has(monkey)).map(it => it.size).min() else panic("none fits")
    expect answer.contains(
      " {fewest} doubles, and {@size} monkeys can hide only {(@size - 1) / 2}."
    )
  } else {
    @is_aided = true
  }
}

fn Notes.take_back(edit self, answer: Str) {
  if @is_solved() or @own_hearings() == 0 { return }
  pair = @verdicts[@verdicts.size - 2..].map(verdict => copy verdict.speaker)
  expect answer.contains(" is taken back.") and pair.all(monkey => answer.contains(monkey))
  @verdicts.truncate(@verdicts.size - 2)
  if @is_king() {
    @has_witness = not @always_real().is_empty()
  } else {
    @has_witness = @has_witness and @always_real().has(@named)
    @is_aided = true
  }

  if @part == :riddles and @is_sure() { @lost_at = [] }
}

// An initial that's typed during a hearing calls its monkey, whoever was speaking. Once there's a
// witness, that one has stepped forward first.
fn Notes.expect_called(self, monkey: Text, now_called: [Text]) {
  if @is_king() or @has_witness { return }
  expect now_called == @monkeys().filter(it => it == monkey and not @always_double().has(it))
}

fn bubbles(tab: BrowserTab) -> List<Verdict> {
  marked(tab, "speaking").filter_map(speaker => {
    words = try tab.texts(css("[aria-label={speaker}] .speech")).first()
    Verdict { speaker, about: words.cut(' ').0, accuses: words.ends_with("is a double!") }
  })
}

fn compare(tab: BrowserTab, notes: Notes) {
  (ways, exposed, hearings) = (notes.ways(), notes.always_double(), notes.verdicts.size / 2)
  trusted = if notes.has_witness { notes.always_real() } else { List<Text>() }
  expect tab.texts(css(".member .name")) == notes.monkeys()
  expect ways.size > 0 and tab.texts(css(".ways strong")) == ["{ways.size}"]
  expect tab.count(css(".record li")) == hearings and tab.count(css(".thread")) == hearings
  expect marked(tab, "trustworthy") == trusted and marked(tab, "exposed") == exposed
  expect tab.count(css(".halo")) == trusted.size and tab.count(css(".hair")) == exposed.size
  expect marked(tab, "witness").count(it => trusted.has(it)) == Int(notes.has_witness)

  // Those who are speaking keep their disguises on.
  suspects = marked(tab, "suspect")
  if not suspects.is_empty() and bubbles(tab).is_empty() { expect ways.has(suspects) }

  is_solved = notes.is_solved()
  expect tab.is_visible("costs a peach") == not (is_solved or notes.is_king() or notes.is_aided)
  expect tab.count(css(".outcome")) == Int(is_solved)
  has_own_hearing = notes.own_hearings() > 0 or tab.count(css(".speech")) > 0
  expect tab.is_enabled("Take back") == (has_own_hearing and not is_solved)
  is_in_time = notes.own_hearings() <= notes.sticks
  if is_solved and not notes.is_king() {
    expect peaches_on_card(tab) == 1 + Int(is_in_time) + Int(not notes.is_aided)
  }

  named = tab.texts(css(".turning-point"))
  expect tab.count(css(".given li")) == notes.given
  expect named.size == Int(notes.part == :riddles and is_solved and not is_in_time)
  expect named.all(words => notes.lost_at.count(monkey => words.contains(monkey)) == 2)
}

type Step =
  | press(Text)
  | name_witness
  | ask
  | reply(Int)
  | pause
  | take_back
  | start_over(is_sure: Bool)
  | swap_role
  | open(Int)
  | reload

// Most steps carry the trial on, so that many trials are finished.
fn choose_step(notes: Notes, edit dice: Rng) -> Step {
  match dice.below(42) {
    0 => :start_over(dice.below(2) == 0)
    1..=4 if notes.part == :riddles => :open(5 + 2 * dice.below(2))
    1 | 2 => :swap_role
    3 | 4 => :open(3 + 2 * dice.below(3))
    5 => :ask
    6..=10 => :name_witness
    11 => :reload
    12..=15 => :pause
    16..=31 if notes.is_king() => :reply(dice.below(4))
    40 | 41 => :take_back
    else => :press(troop_names[dice.below(notes.size)])
  }
}

fn take_step(tab: BrowserTab, notes: Notes, step: Step) {
  match step {
    :press(monkey) => tab.press(monkey.first_bytes(1).lower_ascii())
    :name_witness => tab.press("w")
    :ask => if tab.is_visible("Ask the Old Gibbon") { tab.click("Ask the Old Gibbon") }
    :reply(place) => {
      button = css(".replies button:nth-child({place + 1})")
      if tab.count(button) == 1 { tab.press_in(button, "enter") }
    }
    :pause => wait(3s)
    :take_back => tab.press("u")
    :start_over(_) => tab.click("Start over")
    :swap_role => tab.click(if notes.is_king() { "Be the judge" } else { "Be the King" })
    :open(size) => tab.click(fresh(notes.part, size).tab_name())
    :reload => {
      tab.reload()
      tab.click(notes.part.button)
      tab.click(notes.tab_name())
    }
  }
}

// Start over has just been pressed. This answers its question, if there should be one.
fn is_discarded(tab: BrowserTab, notes: Notes, is_sure: Bool) -> Bool {
  hearings = notes.own_hearings()
  should_ask = hearings >= 3 and not notes.is_solved()
  kind = if notes.part == :riddles { "riddle" } else { "trial" }
  expect tab.is_visible("Start this {kind} over?") == should_ask
  if not should_ask { return true }
  expect tab.is_visible("{hearings} hearings would be lost.")
  tab.click(if is_sure { "Discard the game" } else { "Keep playing" })
  is_sure
}

// A session goes on until the page has shown each of these parts.
fn play_at_random(first: Part, seed: Int, parts_to_reach: List<Text>) {
  var dice = random.new(seed)
  var notes = fresh(first, 5), left = Map<(Part, Int), Notes>()
  var parts_seen = Set<Text>()
  tab = open_trial(notes.size)
  tab.click(first.button)
  for count in 0..1000 {
    if count >= 200 and parts_seen.size == parts_to_reach.size { break }
    (step, on_stage, candidate) = (choose_step(notes, edit dice), bubbles(tab), called(tab).first())
    take_step(tab, notes, step)
    if bubbles(tab) != on_stage { notes.write_down(on_stage) }

    left[(notes.part, notes.size)] = notes
    (here, size) = (notes.part, notes.size)
    opposite = if notes.is_king() { Part.judge } else { Part.king }
    match step {
      :press(monkey) if not on_stage.is_empty() => notes.expect_called(monkey, called(tab))
      :name_witness => if candidate is some(monkey) { notes.name_witness(monkey, report(tab)) }
      :ask => if tab.count(css(".advised")) > 0 { notes.is_aided = true }
      :take_back => notes.take_back(report(tab))
      :start_over(is_sure) => if is_discarded(tab, notes, is_sure) { notes = fresh(here, size) }
      :swap_role => notes = left.get((opposite, size)) else fresh(opposite, size)
      :open(next) => notes = left.get((here, next)) else fresh(here, next)
      else => {}
    }

    compare(tab, notes)
    for part in parts_to_reach {
      if tab.count(css(part)) > 0 { parts_seen.add(part) }
    }
  }

  expect parts_seen == Set.of(parts_to_reach)
}

// Each session has a refused witness, advice, and the end of a trial in each role.
test "the page agrees with a plain model, whatever is pressed and whenever" {
  set_time_limit(480s)
  play_at_random(:judge, each(0..3), [".suspect", ".advised", ".outcome .won", ".outcome .havoc"])
}

test "the page agrees with the plain model in the riddles" {
  set_time_limit(480s)
  play_at_random(:riddles, each(0..3), [".suspect", ".advised", ".burned", ".turning-point"])
}
