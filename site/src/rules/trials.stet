// The seven trials, from the smallest troop to the largest.
import json { Json }
import ./gibbon
import ./king { Temper }
import ./troop { TroopSize }

// The judge calls the pairs, and the King chooses the replies. The page plays the other part.
pub type Role = judge | king
Role is Json

pub table Trial | size: TroopSize | temper: Temper | title: Str {
  waterfall     | 3               | :playful       | "Three at the Waterfall"
  orchard       | 5               | :careless      | "Mischief in the Orchard"
  bridge        | 7               | :playful       | "The Iron Bridge"
  palace        | 9               | :cunning       | "The Dragon’s Palace"
  banquet       | 11              | :careless      | "The Peach Banquet"
  furnace       | 13              | :playful       | "Out of the Furnace"
  heaven        | 15              | :cunning       | "Havoc in Heaven"
}

Trial is Json

// Each hearing burns a stick, and there's just enough for the Old Gibbon's method.
pub fn Trial.incense(self) -> Int { gibbon.hearings_needed(@size) }

pub fn Trial.next(self) -> Trial? { Trial.all.get(Int(self) + 1) }
