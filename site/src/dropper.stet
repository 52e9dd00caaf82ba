// The dropper, which adds a drop of dye or a squirt of clear water to a jar.
import ./jars { capacity, drop_size }
import ./sap { Dye, Sap }

const most_drops = 20
const squirt = capacity / 4

pub table Refusal | message: Str {
  brimming        | "That jar is full to the top."
  saturated       | "That jar can't hold any more dye."
}

// What one squeeze adds to a jar that holds this. With no dye, the dropper has water in it.
pub fn dose(held: Sap, dye: Dye?) -> Sap {
  // No jar is made to overflow.
  claim if succeeds { result.water == 0 or held.water + result.water <= capacity }

  color = dye else {
    if held.water >= capacity { fail Refusal.brimming }
    return Sap { water: min(capacity - held.water, squirt) }
  }

  if held.all_dye() >= most_drops * drop_size { fail Refusal.saturated }
  var drop = Sap {}
  drop.add_dye(color, drop_size)
  drop
}

expect dose(Sap {}, :yellow) == Sap { yellow: 1_000_000_000 }
expect dose(Sap {}, none) == Sap { water: 1_250_000_000 }
expect dose(Sap { water: capacity - 7 }, none) == Sap { water: 7 }
expect dose(Sap { water: capacity }, none) fails Refusal.brimming
expect dose(Sap { red: 15 * drop_size, blue: 5 * drop_size }, :yellow) fails Refusal.saturated
