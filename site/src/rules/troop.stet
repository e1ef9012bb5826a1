// Who may be in a troop, and which of them may be doubles.

pub const largest_troop = 15

// It takes three monkeys for the real ones to outnumber a double.
pub type TroopSize = Int where 3 <= it <= largest_troop

// A monkey is known by its place in the troop.
pub type Monkey = Int where 0 <= it < largest_troop

pub type Kind = real | double

// One way that the doubles could be hiding. There's a bit for each monkey, which is set for a
// double.
pub data Assignment { doubles: u16 }

pub fn Assignment.kind_of(self, monkey: Monkey) -> Kind {
  if ((@doubles >> monkey) & 1) == 1 { :double } else { :real }
}

pub fn Assignment.count(self, kind: Kind, size: TroopSize) -> Int {
  claim result == range_list(0, size).count(monkey => @kind_of(monkey) == kind)

  var total = 0
  for monkey in 0..size {
    if @kind_of(monkey) == kind { total += 1 }
  }

  total
}

// The King has made at least one double, all of them are in the troop, and the real monkeys
// outnumber them.
pub fn Assignment.is_allowed(self, size: TroopSize) -> Bool {
  Int(@doubles) < (1 << size) and 0 < @count(:double, size) < @count(:real, size)
}

pub fn most_doubles(size: TroopSize) -> Int {
  // That many are outnumbered, and one more wouldn't be.
  claim result < size - result and result + 1 >= size - (result + 1)

  (size - 1) / 2
}

// This is the range that the page announces, and no assignment in it is left out.
pub proof fn doubles_are_few(assignment: Assignment, size: TroopSize) {
  require Int(assignment.doubles) < (1 << size)
  claim assignment.is_allowed(size) == (1 <= assignment.count(:double, size) <= most_doubles(size))
}

// This one is never allowed.
pub fn all_doubles(size: TroopSize) -> Assignment {
  claim Int(result.doubles) < (1 << size)
  claim every monkey in 0..size { result.kind_of(monkey) == :double }

  Assignment { doubles: (u16(1) << size) - 1 }
}

pub fn monkeys(size: TroopSize) -> List<Monkey> {
  claim result.size == size
  claim every place, monkey in result { monkey == place }

  var all = List<Monkey>()
  for monkey in 0..size { all.push(monkey) }

  all
}

pub spec fn are_distinct(listed: [Assignment]) -> Bool {
  every later in 0..listed.size {
    every earlier in 0..later { listed[earlier] != listed[later] }
  }
}

// Lists each assignment that's allowed, once.
pub fn assignments(size: TroopSize) -> List<Assignment> {
  claim every assignment: Assignment { result.has(assignment) == assignment.is_allowed(size) }
  claim are_distinct(result)
  claim not result.is_empty()

  var allowed = List<Assignment>()
  for doubles in 0..(1 << size) {
    invariant are_distinct(allowed) and every earlier in allowed { Int(earlier.doubles) < doubles }

    assignment = Assignment { doubles: u16(doubles) }
    if assignment.is_allowed(size) { allowed.push(assignment) }
  }

  proof one_double_is_allowed(size, 0)
  allowed
}

pub proof fn one_double_is_allowed(size: TroopSize, monkey: Monkey) {
  require monkey < size

  spec alone = Assignment { doubles: u16(1) << monkey }
  claim alone.is_allowed(size) and alone.kind_of(monkey) == :double

  prove every other in 0..size { (alone.kind_of(other) == :double) == (other == monkey) }
  count_differs_at(range_list(0, size), monkey, it => alone.kind_of(it) == :double, _ => false)
}
