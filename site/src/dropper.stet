// The dropper, which adds a drop of dye or a squirt of clear water to a jar.
import ./jars { capacity, drop_size }
import ./sap { Dye, Sap }

const most_drops = 20
const squirt = capacity / 4

pub table Refusal | message: Str {
  brimming        | "That jar is full to the top."
  saturated       | "That jar can't hold any more dye."
  used_up         | "The dropper has run out. Start a new flower to fill it."
}

// What one squeeze adds to a jar that holds this. With no dye, the dropper has water in it.
pub fn dose(held: Sap, dye: Dye?) -> Sap {
  // No jar is made to overflow.
  claim if succeeds { result.water == 0 or held.water + result.water <= capacity }

  // It's one whole drop of the dye and nothing else, or as much of a squirt of water as will fit.
  claim if succeeds { has_gained(result, Sap {}, dye) }
  claim if succeeds and dye is none { result.water == min(squirt, capacity - held.water) }
  claim fails
    == if dye is none {
      held.water >= capacity
    } else {
      held.red + held.yellow + held.blue >= most_drops * drop_size
    }

  color = dye else {
    if held.water >= capacity { fail Refusal.brimming }
    return Sap { water: min(capacity - held.water, squirt) }
  }

  if held.all_dye() >= most_drops * drop_size { fail Refusal.saturated }
  var drop = Sap {}
  drop.add_dye(color, drop_size)
  drop
}

// There's exactly one more drop of this dye and no other change, or with no dye, only more water.
pub spec fn has_gained(now: Sap, before: Sap, dye: Dye?) -> Bool {
  (if dye is none { now.water > before.water } else { now.water == before.water })
    and every color: Dye {
      now.amount_of(color) == before.amount_of(color) + if dye == color { drop_size } else { 0 }
    }
}

expect dose(Sap {}, :yellow) == Sap { yellow: 1_000_000_000 }
expect dose(Sap {}, none) == Sap { water: 1_250_000_000 }
expect dose(Sap { water: capacity - 7 }, none) == Sap { water: 7 }
expect dose(Sap { water: capacity }, none) fails Refusal.brimming
expect dose(Sap { red: 15 * drop_size, blue: 5 * drop_size }, :yellow) fails Refusal.saturated
