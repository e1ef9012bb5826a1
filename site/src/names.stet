// What the monkeys are called. Each name has its own initial, in the troop's order.
import ./rules/troop { Monkey }

const names: List<Text> = [
  "Almond", "Bamboo", "Cassia", "Date", "Elm", "Fig", "Ginger", "Hazel", "Iris", "Jujube",
  "Kumquat", "Lychee", "Mango", "Nutmeg", "Olive",
]

pub fn name(monkey: Monkey) -> Text { names[monkey] }
