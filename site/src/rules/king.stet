// The Monkey King never decides who his doubles are. He only decides what's said at each hearing,
// and may choose any reply that some assignment still fits.
import random
import ./evidence { Evidence }
import ./foresight { Sticks, fitting, is_won_within }
import ./hearing { Hearing, Pair, Reply }

pub type Temper = careless | playful | cunning

// Chooses what the pair say about each other. The same seed gives the same reply.
pub fn reply(evidence: Evidence, pair: Pair, temper: Temper, seed: Int) -> Reply {
  claim never panics
  claim terminates
  claim evidence.allows(Hearing { pair, reply: result })
  claim if result.is_slip() { temper == :careless }

  // No reply would keep more assignments than a cunning King's, and that includes the slips.
  claim if temper == :cunning {
    every other: Reply { ways(evidence, pair, other) <= ways(evidence, pair, result) }
  }

  proof a_quarrel_hides_more_than_a_slip(evidence, pair)
  choices = evidence.possible_replies(pair)
  match temper {
    :careless => by_chance(evidence, pair, choices, seed)
    :playful => by_chance(evidence, pair, without_slips(choices), seed)
    :cunning => least_telling(evidence, pair, without_slips(choices))
  }
}

// In a riddle he punishes a mistake, by a reply that leaves the judge unsure of winning within the
// sticks that are left. Beyond that he's cunning.
pub fn riddle_reply(evidence: Evidence, pair: Pair, sticks: Sticks) -> Reply {
  claim never panics
  claim terminates
  claim evidence.allows(Hearing { pair, reply: result }) and not result.is_slip()

  // He never lets the judge off when some reply wouldn't, and that includes the slips.
  claim every other: Reply {
    if is_harsh(evidence, pair, sticks, other) { is_harsh(evidence, pair, sticks, result) }
  }

  // No reply that he may choose among would keep more assignments.
  claim every other: Reply {
    if is_harsh(evidence, pair, sticks, other) or not is_harsh(evidence, pair, sticks, result) {
      ways(evidence, pair, other) <= ways(evidence, pair, result)
    }
  }

  proof a_quarrel_hides_more_than_a_slip(evidence, pair)
  proof a_quarrel_is_as_harsh_as_a_slip(evidence, pair, sticks, :first_accuses)
  proof a_quarrel_is_as_harsh_as_a_slip(evidence, pair, sticks, :second_accuses)
  choices = without_slips(evidence.possible_replies(pair))
  harsh = choices.filter(choice => {
    not foresight.is_sure_after(evidence, Hearing { pair, reply: choice }, sticks)
  })

  least_telling(evidence, pair, if harsh.is_empty() { choices } else { harsh })
}

// The reply is possible, and would leave the judge unsure of winning.
spec fn is_harsh(evidence: Evidence, pair: Pair, sticks: Int, reply: Reply) -> Bool {
  left = fitting(evidence.remaining, Hearing { pair, reply })
  evidence.allows(Hearing { pair, reply }) and not is_won_within(left, evidence.size, sticks - 1)
}

proof fn a_quarrel_is_as_harsh_as_a_slip(evidence: Evidence, pair: Pair, sticks: Int, slip: Reply) {
  require slip.is_slip()
  claim if is_harsh(evidence, pair, sticks, slip) { is_harsh(evidence, pair, sticks, :both_accuse) }

  foresight.is_won_all_the_more(
    fitting(evidence.remaining, Hearing { pair, reply: :both_accuse }),
    fitting(evidence.remaining, Hearing { pair, reply: slip }),
    evidence.size,
    sticks - 1,
    sticks - 1,
  )
}

fn ways(evidence: Evidence, pair: Pair, choice: Reply) -> Int {
  evidence.left_after(Hearing { pair, reply: choice })
}

proof fn a_quarrel_hides_more_than_a_slip(evidence: Evidence, pair: Pair) {
  claim ways(evidence, pair, :first_accuses) <= ways(evidence, pair, :both_accuse)
  claim ways(evidence, pair, :second_accuses) <= ways(evidence, pair, :both_accuse)
}

fn without_slips(choices: [Reply]) -> List<Reply> { choices.filter(choice => not choice.is_slip()) }

// A reply is likelier the more assignments fit it, much as if the doubles had been dealt at random.
// It holds a ticket for each of them, and one ticket is drawn.
fn by_chance(evidence: Evidence, pair: Pair, choices: [Reply], seed: Int) -> Reply {
  proved require 0 < choices.size <= Reply.all.size
  proved require every choice in choices { evidence.allows(Hearing { pair, reply: choice }) }
  claim choices.has(result)

  var dice = random.new(seed)
  tickets = choices.map(choice => ways(evidence, pair, choice))
  choices[holder_of(dice.below(tickets.sum()), tickets)]
}

// The tickets are numbered from 0, and dealt out in order, so many to each holder.
fn holder_of(ticket: Int, counts: [Int]) -> Int {
  proved require 0 <= ticket < counts.sum() and every count in counts { count >= 0 }
  claim 0 <= result < counts.size
  claim counts[..result].sum() <= ticket < counts[..result].sum() + counts[result]

  var left = ticket
  for holder, count in counts {
    if left < count { return holder }
    left -= count
  }

  never
}

fn least_telling(evidence: Evidence, pair: Pair, choices: [Reply]) -> Reply {
  claim choices.has(result)
  claim every choice in choices { ways(evidence, pair, choice) <= ways(evidence, pair, result) }

  choices.max_by(choice => ways(evidence, pair, choice)) else panic("the King has no reply")
}
