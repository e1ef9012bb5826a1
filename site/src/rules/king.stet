// The Monkey King never decides who his doubles are. He only decides what's said at each hearing,
// and may choose any reply that some assignment still fits.
import random
import ./evidence { Evidence }
import ./hearing { Hearing, Pair, Reply }

pub type Temper = careless | playful | cunning

// Chooses what the pair say about each other. The same seed gives the same reply.
pub fn reply(evidence: Evidence, pair: Pair, temper: Temper, seed: Int) -> Reply {
  claim evidence.allows(Hearing { pair, reply: result })

  choices = evidence.possible_replies(pair)
  match temper {
    :careless => by_chance(evidence, pair, choices, seed)
    :playful => by_chance(evidence, pair, without_slips(choices), seed)
    :cunning => least_telling(evidence, pair, without_slips(choices))
  }
}

// A double who vouches for its accuser gives itself away, and never has to.
fn without_slips(choices: [Reply]) -> List<Reply> {
  claim every choice in result { choices.has(choice) }

  choices.filter(choice => choice.first_says == choice.second_says)
}

// A reply is likelier the more assignments fit it, much as if the doubles had been dealt at random.
fn by_chance(evidence: Evidence, pair: Pair, choices: [Reply], seed: Int) -> Reply {
  claim choices.has(result)

  var dice = random.new(seed)
  weights = choices.map(choice => F64(evidence.left_after(Hearing { pair, reply: choice })))
  choices[dice.weighted(weights) else panic("the King has no reply")]
}

fn least_telling(evidence: Evidence, pair: Pair, choices: [Reply]) -> Reply {
  claim choices.has(result)

  choices.max_by(choice => evidence.left_after(Hearing { pair, reply: choice }))
    else panic("the King has no reply")
}
