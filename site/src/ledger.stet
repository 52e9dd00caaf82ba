// The sums on the chalkboard, which say where each dye has got to.
import ./jars { drop_size }
import ./sap { Dye }
import ./world { World }

const hundredth = drop_size / 100

// The amounts are in hundredths of a drop.
pub data Tally { key dye: Dye, in_jars: Int, in_flower: Int, added: Int }

// Both parts are counted afresh, and neither is worked out from the other. A tie rounds up in one
// and down in the other, so that the rounded figures still add up.
pub fn tally(world: World, dye: Dye) -> Tally {
  claim result.dye == dye and result.in_jars + result.in_flower == result.added

  // The total is exact, and in whole drops, as the board writes it.
  claim result.added * hundredth == world.plumbing.added.amount_of(dye) and result.added % 100 == 0
  claim is_nearest(result.in_jars, world.plumbing.jars.sum(jar => jar.amount_of(dye)))
  claim is_nearest(result.in_flower, world.plumbing.cells.sum(cell => cell.sap.amount_of(dye)))

  plumbing = world.plumbing
  prove plumbing.jars.sum(jar => jar.amount_of(dye)) <= plumbing.added.amount_of(dye)
  prove plumbing.cells.sum(cell => cell.sap.amount_of(dye)) <= plumbing.added.amount_of(dye)
  in_jars = plumbing.jars.sum(jar => jar.amount_of(dye))
  in_flower = plumbing.cells.sum(cell => cell.sap.amount_of(dye))
  Tally {
    dye,
    in_jars: (in_jars + hundredth / 2) / hundredth,
    in_flower: (in_flower + hundredth / 2 - 1) / hundredth,
    added: plumbing.added.amount_of(dye) / hundredth,
  }
}

spec fn is_nearest(hundredths: Int, amount: Int) -> Bool {
  -hundredth <= (hundredths * hundredth - amount) * 2 <= hundredth
}

pub fn as_drops(hundredths: Int) -> Text { "{hundredths / 100}.{(hundredths % 100).zero_pad(2)}" }

expect as_drops(1205) == "12.05"
