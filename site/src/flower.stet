// The whole flower's tissue, and one step of its drinking.
must not panic

import ./parts { gets_no_fuller, gets_no_thirstier, holds_the_same, is_severed }
import ./bloom
import ./cell { Cell }
import ./petal { Column, PetalNumber }
import ./plumbing { Millionths, Plumbing, dried }
import ./seeping { seep }
import ./stem { Vein }
import ./sap { Sap }

// The stem's vessels are far wider than a petal's, so water is let through them more often.
const stem_rounds = 20

// The water that a whole flower has in it when it's grown, before any jar.
const own_water = stem.full_water + bloom.petal_count * petal.full_water

// `feeder` is given a petal's number and a column, and says which of the stem's veins feeds that.
pub fn grow(jar_count: u8, petal_count: Size, feeder: fn(PetalNumber, Column) -> Vein) -> Plumbing {
  require petal_count <= bloom.petal_count
  claim result.cells.size == stem.cell_count + petal_count * petal.cell_count
  claim petal.has_petals(result, petal_count) and stem.is_whole(result) and result.is_uncut()
  claim result.is_white()
  claim result.jars == List.filled(jar_count, Sap {})
  claim result.added == Sap { water: stem.full_water + petal_count * petal.full_water }

  var plumbing = Plumbing(jar_count)
  stem.grow(edit plumbing)
  for number in 0..petal_count {
    invariant plumbing.added == Sap { water: stem.full_water + number * petal.full_water }

    petal.grow(edit plumbing, column => feeder(number, column))
  }

  // A flower comes from the shop a little thirsty, so its first drink races up the stem.
  plumbing.evaporate(List.filled(plumbing.cells.size, 220_000))
  plumbing
}

// All the water that was ever put in the jars, less what's still there.
pub fn water_drunk(plumbing: Plumbing) -> Int {
  // It's just what the flower holds or has given to the air, beyond its own water.
  claim result == plumbing.cells.sum(cell => cell.sap.water) + plumbing.evaporated - own_water

  prove plumbing.jars.sum(jar => jar.water) <= plumbing.added.water
  plumbing.added.water - own_water - plumbing.jars.sum(jar => jar.water)
}

// How fast each cell dries with no fan or lamp. The stem is waxy, and loses nothing.
pub fn still_air(petal_count: Size) -> List<Millionths> {
  require petal_count <= bloom.petal_count
  claim result.size == stem.cell_count + petal_count * petal.cell_count

  var rates: List<Millionths> = List.filled(stem.cell_count, 0)
  for k in 0..petal_count * petal.cell_count {
    rates.push(petal.openness(k % petal.columns, k / petal.columns % petal.rows))
  }

  rates
}

// `sources` has the jar that each vein stands in, if any, and `drying` has a rate for each cell.
pub fn step(edit plumbing: Plumbing, sources: [Size?], drying: [Millionths]) {
  require drying.size == plumbing.cells.size and sources.size == stem.vein_count
  proved require petal.has_petals(plumbing, 0)
  proved require every source in sources {
    if source is some(jar) { jar < plumbing.jars.size }
  }

  spec dry = dried(old plumbing.cells, drying)
  claim plumbing.added == old plumbing.added and plumbing.links == old plumbing.links
  claim plumbing.given == old plumbing.given
  claim plumbing.cells.size == old plumbing.cells.size
    and plumbing.jars.size == old plumbing.jars.size
  claim has_only_seeped(plumbing, dry, sources)

  // Only a vein's cut end drinks, and only from the jar that it stands in.
  claim before Plumbing.drink(_, jar, cell) { cell < sources.size and sources[cell] == jar }
  claim every jar, was in old plumbing.jars { sources.has(jar) or plumbing.jars[jar] == was }
  claim every jar, was in old plumbing.jars { plumbing.jars[jar].water <= was.water }

  plumbing.evaporate(drying)
  for _ in 0..stem_rounds {
    invariant has_only_seeped(plumbing, dry, sources)

    for vein, source in sources {
      invariant has_only_seeped(plumbing, dry, sources)

      if source is some(jar) { plumbing.drink(jar, stem.cell_at(vein, 0)) }
    }

    seep(edit plumbing, stem.link_count)
  }

  seep(edit plumbing, plumbing.links.size)
}

// What a step may do once the air has left the cells `dry`, for the whole flower and for each part
// that's cut off all around. No cell is drained below the thirstiest. If the part has no end in a
// jar, it also neither gains nor loses any water or dye, and no cell is filled above the fullest.
pub spec fn has_only_seeped(now: Plumbing, dry: [Cell], sources: [Size?]) -> Bool {
  every part: Set<Int> {
    if is_severed(part, now.links) {
      gets_no_thirstier(part, now.cells, dry)
        and (has_end_in_jar(part, sources)
          or (holds_the_same(part, now.cells, dry) and gets_no_fuller(part, now.cells, dry)))
    }
  }
}

// A vein's cut end is the cell of the same number.
spec fn has_end_in_jar(part: Set<Int>, sources: [Size?]) -> Bool {
  any vein, source in sources { source is not none and part.has(vein) }
}
