// The whole flower's tissue, and one step of its drinking.
import ./petal
import ./plumbing { Millionths, Plumbing }
import ./seeping { seep }
import ./stem { Vein }

// The stem's vessels are far wider than a petal's, so water is let through them more often.
const stem_rounds = 20

// `feeder` is given a petal's number and a column, and says which of the stem's veins feeds that.
pub fn grow(jar_count: u8, petal_count: Size, feeder: fn(Int, Int) -> Vein) -> Plumbing {
  var plumbing = Plumbing(jar_count)
  stem.grow(edit plumbing)
  for number in 0..petal_count { petal.grow(edit plumbing, column => feeder(number, column)) }

  // A flower comes from the shop a little thirsty, so its first drink races up the stem.
  plumbing.evaporate(List.filled(plumbing.cells.size, 220_000))
  plumbing
}

// How fast each cell dries with no fan or lamp. The stem is waxy, and loses nothing.
pub fn still_air(petal_count: Size) -> List<Millionths> {
  var rates: List<Millionths> = List.filled(stem.cell_count, 0)
  for k in 0..petal_count * petal.cell_count {
    rates.push(petal.openness(k % petal.columns, k / petal.columns % petal.rows))
  }

  rates
}

// `sources` has the jar that each vein stands in, if any, and `drying` has a rate for each cell.
pub fn step(edit plumbing: Plumbing, sources: [Size?], drying: [Millionths]) {
  claim plumbing.added == old plumbing.added and plumbing.links == old plumbing.links

  plumbing.evaporate(drying)
  for _ in 0..stem_rounds {
    for vein, source in sources {
      if source is some(jar) { plumbing.drink(jar, stem.cell_at(vein, 0)) }
    }

    seep(edit plumbing, stem.link_count)
  }

  seep(edit plumbing, plumbing.links.size)
}
