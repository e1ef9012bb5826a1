import ./helpers { heard, pair, quarrel, vouch }
import ./plain { callable_pairs }
import ./riddles { Riddle }
import ./trials { Trial }

// At the palace the King is cunning, so the seed makes no difference.
fn call_both(edit court: Court, first: Monkey, second: Monkey) -> Call {
  expect court.call(first, 0) == :moved and court.called == first
  court.call(second, 0)
}

test "a hearing enters the game only when it ends, and is then repeated for free" {
  var court = Court(:trial(:judge, :palace))
  expect call_both(edit court, 0, 1) == :staged(quarrel(0, 1))
  expect court.game.evidence.hearings == []
  expect court.call(2, 0) == :ignored and court.ask_advice() is none
  expect court.end_hearing() == quarrel(0, 1) and court.end_hearing() is none
  expect call_both(edit court, 1, 0) == :repeated(quarrel(0, 1))
  expect court.game.evidence.hearings == [quarrel(0, 1)] and court.on_stage is none
}

test "a monkey from a larger troop can't be called" {
  var court = Court(:trial(:judge, :palace))
  expect court.call(9, 0) == :ignored and court.call(8, 0) == :moved
}

test "neither part can make the other's moves" {
  var judged = Court(:trial(:judge, :orchard)), lied = Court(:trial(:king, :orchard))
  expect judged.summoned() is none and judged.dictate(:both_accuse) is none
  expect lied.call(0, 0) == :ignored and lied.name_witness() is none and lied.ask_advice() is none
  expect lied.summoned() == pair(0, 1) and lied.dictate(:both_accuse) == quarrel(0, 1)
}

test "a court is resumed from its transcript as it is once the hearing on stage has ended" {
  var court = Court(:trial(each(Role.judge, Role.king), :waterfall))
  _ = court.dictate(:both_accuse)
  _ = court.call(0, 0)
  _ = court.call(1, 0)
  resumed = Court.resume(court.puzzle, court.transcript())
  expect court.end_hearing() is not none and resumed == court
}

fn resumes(trial: Trial, hearings: [Hearing], witness: Monkey? = none) -> Bool {
  transcript = Transcript { hearings, witness, blunders: 0, was_advised: false }
  Court.resume(:trial(:judge, trial), transcript) is not none
}

test "a transcript that no trial could have given is refused" {
  expect resumes(:waterfall, [quarrel(0, 1)], witness: 2)
  expect not resumes(:waterfall, [quarrel(0, 1)], witness: 0)
  expect not resumes(:waterfall, [quarrel(0, 1)], witness: 3)
  expect not resumes(:waterfall, [quarrel(0, 3)])
  expect not resumes(:waterfall, [quarrel(0, 1), quarrel(1, 0)])
  expect not resumes(:waterfall, [vouch(0, 1), vouch(1, 2)])

  // Only the King of the orchard is careless.
  expect resumes(:orchard, [heard(0, 1, :first_accuses)])
  expect not resumes(:bridge, [heard(0, 1, :first_accuses)])
}

fn hear(edit court: Court, first: Monkey, second: Monkey) {
  expect call_both(edit court, first, second) is :staged(_) and court.end_hearing() is not none
}

fn propose(edit court: Court, monkey: Monkey) -> Naming? {
  expect court.call(monkey, 0) == :moved
  court.name_witness()
}

test "a riddle goes on after a refusal and past its sticks, and ends with a witness" {
  var court = Court(:riddle(:nothing_left_to_ask))
  expect call_both(edit court, 1, 0) == :repeated(quarrel(0, 1))
  expect propose(edit court, 4) is some(:refused(_)) and not court.is_solved()
  hear(edit court, 0, 4)
  expect court.puzzle.sticks_left(court.game) == -1 and not court.is_solved()
  expect propose(edit court, 8) == :accepted and court.is_solved() and not court.game.is_sorted()
  expect court.called is none and court.call(8, 0) == :ignored and court.ask_advice() is none
}

test "a riddle has much to lose from the judge's own third hearing, until it's solved" {
  var court = Court(:riddle(:two_bands_and_a_quarrel))
  hear(edit court, 6, 7)
  hear(edit court, 8, 9)
  expect not court.has_much_to_lose()
  hear(edit court, 0, 2)
  expect court.has_much_to_lose()
  expect propose(edit court, 0) == :accepted and not court.has_much_to_lose()
}

test "a riddle's transcript has to begin with its given hearings, and only they may have a slip" {
  puzzle = Puzzle.riddle(:nothing_left_to_ask)
  given = puzzle.given()
  (hearings, is_sound): (List<Hearing>, Bool) = each(
    (given, true),
    (given + [quarrel(0, 8)], true),
    (given + [heard(8, 0, :first_accuses)], false),
    (given[..4], false),
    (given.reversed(), false),
  )

  transcript = Transcript { hearings, witness: none, blunders: 0, was_advised: false }
  expect (Court.resume(puzzle, transcript) is not none) == is_sound
}

test "a witness stays only while the hearings that are left prove it" {
  var court = Court(:trial(:judge, :palace))
  for first in [0, 2, 4, 6] { hear(edit court, first, first + 1) }

  // Elm is named a hearing later than it could have been.
  hear(edit court, 0, 2)
  expect propose(edit court, 4) == :accepted
  expect court.take_back()?.pair == pair(0, 2) and court.game.witness == 4 and court.called == 4
  expect court.take_back() == quarrel(6, 7) and court.game.witness is none and court.called is none
  expect court.game.marked(:trustworthy) == [] and court.game.blunders == 2
}

test "a hearing on stage is the latest, and a given one stays" {
  var court = Court(:riddle(each(Riddle.all)))
  start = court.game.evidence
  expect not court.may_take_back() and court.take_back() is none and court.game.blunders == 0
  unheard = callable_pairs(court.game)[0]
  :staged(staged) = call_both(edit court, unheard.first, unheard.second) else panic("not heard")
  expect court.take_back() == staged and court.take_back() is none
  expect court.game.evidence == start and court.on_stage is none
}

test "a hearing on stage that sorts the troop isn't taken back" {
  var court = Court(:trial(:king, :waterfall))
  expect court.dictate(:both_vouch) is not none and court.may_take_back()
  expect court.take_back() is none and court.end_hearing() == vouch(0, 1)
  expect court.is_solved() and not court.may_take_back() and court.take_back() is none
}

fn expect_every_reply_undone(court: Court) {
  for reply in Reply.all {
    var next = copy court
    hearing = next.dictate(reply) else continue
    var hasty = copy next
    _ = next.end_hearing()
    if next.is_solved() { continue }
    expect_every_reply_undone(next)
    expect hasty.take_back() == hearing and hasty == court
    expect next.take_back() == hearing and next == court and next.summoned() == hearing.pair
  }
}

test "whatever the King has said, taking it back leaves the court just as it was" {
  set_time_limit(120s)
  expect_every_reply_undone(
    Court(:trial(:king, each(Trial.waterfall, Trial.orchard, Trial.bridge)))
  )
}
