// What two monkeys may say about each other, and what that shows.
import json { Json }
import ./troop { Assignment, Kind, Monkey }

pub data Pair { first: Monkey, second: Monkey } where first != second
Pair is Json

pub fn Pair.has(self, monkey: Monkey) -> Bool { monkey == @first or monkey == @second }

// Whether these are the same two monkeys, in either order.
pub spec fn are_same_two(one: Pair, other: Pair) -> Bool {
  one == other or (one.first == other.second and one.second == other.first)
}

// The two verdicts of a hearing. Each is the kind that the speaker says the other monkey is.
pub table Reply  | first_says: Kind | second_says: Kind {
  both_vouch     | :real            | :real
  both_accuse    | :double          | :double
  first_accuses  | :double          | :real
  second_accuses | :real            | :double
}

Reply is Json

// A double who vouches for its accuser gives itself away, and never has to.
pub fn Reply.is_slip(self) -> Bool {
  claim result == (self is :first_accuses | :second_accuses)

  @first_says != @second_says
}

pub data Hearing { pair: Pair, reply: Reply }
Hearing is Json

// A real monkey says what the other one is, and a double may say anything.
pub fn Hearing.fits(self, assignment: Assignment) -> Bool {
  first = assignment.kind_of(@pair.first)
  second = assignment.kind_of(@pair.second)
  (first == :double or @reply.first_says == second)
    and (second == :double or @reply.second_says == first)
}

// These are the lessons that the page draws from each reply. They leave nothing out.
pub proof fn what_a_reply_shows(hearing: Hearing, assignment: Assignment) {
  spec first = assignment.kind_of(hearing.pair.first)
  spec second = assignment.kind_of(hearing.pair.second)
  claim hearing.fits(assignment) == match hearing.reply {
    :both_vouch => first == second
    :both_accuse => first == :double or second == :double
    :first_accuses => second == :double
    :second_accuses => first == :double
  }
}
