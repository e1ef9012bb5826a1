// Monkeys who vouch for each other form a band, which is all real or all doubles.
import ./evidence { Evidence }
import ./troop { Monkey }

pub data Band { members: List<Monkey> } where not members.is_empty()

pub fn Band.size(self) -> Int { @members.size }

pub fn Band.leader(self) -> Monkey { @members[0] }

// Each monkey is in one band, which may be just itself.
pub fn bands(evidence: Evidence) -> List<Band> {
  claim every band in result { is_of_one_kind(evidence, band) and is_whole(evidence, band) }
  claim are_apart(result)
  claim every monkey: Monkey {
    (monkey < evidence.size) == any band in result { band.members.has(monkey) }
  }

  leaders = leaders_of(evidence)
  everyone = troop.monkeys(evidence.size)
  var found = List<Band>()
  for done, leader in everyone {
    invariant every monkey in everyone {
      if leaders[monkey] < done {
        any band in found { band.members.has(monkey) }
      }
    }

    invariant every band in found {
      every monkey: Monkey {
        band.members.has(monkey)
          == (monkey < evidence.size and leaders[monkey] == leaders[band.leader()])
      }
    }

    members = everyone.filter(monkey => leaders[monkey] == leader)
    if not members.is_empty() { found.push(Band { members }) }
  }

  found
}

pub fn band_of(evidence: Evidence, monkey: Monkey) -> Band {
  require monkey < evidence.size
  claim never panics
  claim result.members.has(monkey)

  bands(evidence).first_where(band => band.members.has(monkey))
    else panic("the monkey isn't in the troop")
}

pub spec fn is_of_one_kind(evidence: Evidence, band: Band) -> Bool {
  every member in band.members { are_alike(evidence, member, band.leader()) }
}

// Of two in the troop who have vouched for each other, the band has both or neither.
pub spec fn is_whole(evidence: Evidence, band: Band) -> Bool {
  every hearing in evidence.hearings {
    (first, second) = (hearing.pair.first, hearing.pair.second)
    if hearing.reply == :both_vouch and max(first, second) < evidence.size {
      band.members.has(first) == band.members.has(second)
    }
  }
}

// No monkey is in two of these bands.
pub spec fn are_apart(listed: [Band]) -> Bool {
  every later, band in listed {
    every earlier in 0..later {
      every member in band.members { not listed[earlier].members.has(member) }
    }
  }
}

pub spec fn are_alike(evidence: Evidence, one: Monkey, other: Monkey) -> Bool {
  every assignment in evidence.remaining { assignment.kind_of(one) == assignment.kind_of(other) }
}

// For each monkey, the first one in its band.
fn leaders_of(evidence: Evidence) -> List<Monkey> {
  claim result.size == troop.largest_troop
  claim every monkey, leader in result { are_alike(evidence, monkey, leader) }
  claim every monkey, leader in result { leader <= monkey }
  claim every hearing in evidence.hearings {
    if hearing.reply == :both_vouch { result[hearing.pair.first] == result[hearing.pair.second] }
  }

  var leaders = troop.monkeys(troop.largest_troop)
  for hearing in evidence.hearings {
    if hearing.reply != :both_vouch { continue }
    (one, other) = (leaders[hearing.pair.first], leaders[hearing.pair.second])
    leaders =
      leaders.map(leader => if leader == max(one, other) { min(one, other) } else { leader })
  }

  leaders
}

// How many bands had been founded before this one, or none for a monkey who's alone. A band that
// was made by joining two takes after the older. It takes two monkeys who were alone to found one,
// so fifteen can found only seven.
pub fn seniority(evidence: Evidence, band: Band) -> Int? {
  var banded = List<Monkey>(), founders = List<Monkey>()
  for hearing in evidence.hearings {
    if hearing.reply != :both_vouch { continue }
    if not banded.any(monkey => hearing.pair.has(monkey)) { founders.push(hearing.pair.first) }
    banded.extend([hearing.pair.first, hearing.pair.second])
  }

  founders.find_where(founder => band.members.has(founder))
}

// Whether a member of one band and a member of the other have accused each other.
pub fn have_quarreled(evidence: Evidence, one: Band, other: Band) -> Bool {
  evidence.hearings.any(
    hearing => hearing.reply == :both_accuse
      and one.members.any(member => hearing.pair.has(member))
      and other.members.any(member => hearing.pair.has(member))
  )
}
