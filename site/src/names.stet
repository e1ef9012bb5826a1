// What the monkeys are called. Each name has its own initial, in the troop's order.
import ./rules/troop { Monkey }

const names: List<Text> = [
  "Almond", "Bamboo", "Cassia", "Date", "Elm", "Fig", "Ginger", "Hazel", "Iris", "Jujube",
  "Kumquat", "Lychee", "Mango", "Nutmeg", "Olive",
]

pub fn name(monkey: Monkey) -> Text { names[monkey] }

pub fn initial(monkey: Monkey) -> Text { names[monkey].first_bytes(1).lower_ascii() }

// Joins names as in "Almond, Date and Fig".
pub fn listed(monkeys: [Monkey]) -> Text {
  last = monkeys.last() else return "nobody"
  others = monkeys[..monkeys.size - 1].map(name).join(", ")
  if others.is_empty() { name(last) } else { "{others} and {name(last)}" }
}
