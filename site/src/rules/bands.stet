// Monkeys who vouch for each other form a band, which is all real or all doubles.
import ./evidence { Evidence }
import ./troop { Monkey }

pub data Band { members: List<Monkey> } where not members.is_empty()

pub fn Band.size(self) -> Int { @members.size }

pub fn Band.leader(self) -> Monkey { @members[0] }

// Each monkey is in one band, which may be just itself.
pub fn bands(evidence: Evidence) -> List<Band> {
  claim every band in result {
    every member in band.members { are_alike(evidence, member, band.leader()) }
  }

  claim every monkey: Monkey {
    (monkey < evidence.size) == any band in result { band.members.has(monkey) }
  }

  claim every later, band in result {
    every earlier in 0..later {
      every member in band.members { not result[earlier].members.has(member) }
    }
  }

  // Nobody is left out of the band of a monkey whom it has vouched for, and who vouched back.
  claim every hearing in evidence.hearings {
    if hearing.reply == :both_vouch
        and max(hearing.pair.first, hearing.pair.second) < evidence.size {
      every band in result {
        band.members.has(hearing.pair.first) == band.members.has(hearing.pair.second)
      }
    }
  }

  leaders = leaders_of(evidence)
  everyone = troop.monkeys(evidence.size)
  var found = List<Band>()
  for done, leader in everyone {
    invariant every monkey in everyone {
      if leaders[monkey] < done {
        any band in found { band.members.has(monkey) }
      }
    }

    invariant every band in found {
      every monkey: Monkey {
        band.members.has(monkey)
          == (monkey < evidence.size and leaders[monkey] == leaders[band.leader()])
      }
    }

    members = everyone.filter(monkey => leaders[monkey] == leader)
    if not members.is_empty() { found.push(Band { members }) }
  }

  found
}

pub fn band_of(evidence: Evidence, monkey: Monkey) -> Band {
  require monkey < evidence.size
  claim never panics
  claim result.members.has(monkey)

  bands(evidence).first_where(band => band.members.has(monkey))
    else panic("the monkey isn't in the troop")
}

pub spec fn are_alike(evidence: Evidence, one: Monkey, other: Monkey) -> Bool {
  every assignment in evidence.remaining { assignment.kind_of(one) == assignment.kind_of(other) }
}

// For each monkey, the first one in its band.
fn leaders_of(evidence: Evidence) -> List<Monkey> {
  claim result.size == troop.largest_troop
  claim every monkey, leader in result { are_alike(evidence, monkey, leader) }
  claim every monkey, leader in result { leader <= monkey }
  claim every hearing in evidence.hearings {
    if hearing.reply == :both_vouch { result[hearing.pair.first] == result[hearing.pair.second] }
  }

  var leaders = troop.monkeys(troop.largest_troop)
  for hearing in evidence.hearings {
    if hearing.reply != :both_vouch { continue }
    (one, other) = (leaders[hearing.pair.first], leaders[hearing.pair.second])
    leaders =
      leaders.map(leader => if leader == max(one, other) { min(one, other) } else { leader })
  }

  leaders
}

// Whether a member of one band and a member of the other have accused each other.
pub fn have_quarreled(evidence: Evidence, one: Band, other: Band) -> Bool {
  evidence.hearings.any(
    hearing => hearing.reply == :both_accuse
      and one.members.any(member => hearing.pair.has(member))
      and other.members.any(member => hearing.pair.has(member))
  )
}
