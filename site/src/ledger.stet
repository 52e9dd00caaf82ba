// The sums on the chalkboard, which say where each dye has got to.
import ./jars { drop_size }
import ./plumbing { Plumbing }
import ./sap { Dye }

const hundredth = drop_size / 100

// The amounts are in hundredths of a drop.
pub data Tally { key dye: Dye, in_jars: Int, in_flower: Int, added: Int }

// Both parts are counted afresh, and neither is worked out from the other. A tie rounds up in one
// and down in the other, so that the rounded figures still add up.
pub fn tally(plumbing: Plumbing, dye: Dye) -> Tally {
  claim if plumbing.added.amount_of(dye) % hundredth == 0 {
    result.in_jars + result.in_flower == result.added
  }

  in_jars = plumbing.jars.sum(jar => jar.amount_of(dye))
  in_flower = plumbing.cells.sum(cell => cell.sap.amount_of(dye))
  Tally {
    dye,
    in_jars: (in_jars + hundredth / 2) / hundredth,
    in_flower: (in_flower + hundredth / 2 - 1) / hundredth,
    added: plumbing.added.amount_of(dye) / hundredth,
  }
}

pub fn as_drops(hundredths: Int) -> Text { "{hundredths / 100}.{(hundredths % 100).zero_pad(2)}" }

expect as_drops(1205) == "12.05"
