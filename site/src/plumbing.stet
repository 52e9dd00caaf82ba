// All the water and dye in the world: the jars, the flower's cells and the links between those.
// Other modules can only change it through these methods, so its rules hold whatever they do.
must not panic

import ./cell { Cell, CellSize, Thousandths, pull, stays_between, water_per_size }
import ./parts { is_trade }
import ./sap { Dye, Sap, has_flowed, transfer }
import ./stem { Vein }

pub type Millionths = Int where 0 <= it <= 1_000_000

// A way for water to pass between two cells, in either direction.
pub data Link { a: Size, b: Size, ease: Thousandths, is_cut: Bool = false }

// `veins` says which of the stem's veins each cell belongs to, or is fed by. `added` is everything
// that has been put in, including the water that the flower came with. `given` has all the dye that
// has been put in each jar, wherever it is now.
pub type Plumbing {
  pub readonly jars: List<Sap>,
  pub readonly given: List<Sap>,
  pub readonly cells: List<Cell> = [],
  pub readonly veins: List<Vein> = [],
  pub readonly links: List<Link> = [],
  pub readonly added: Sap = Sap {},
  pub readonly evaporated: Size = 0,
}
  // The jars and the flower together hold exactly the dye that was added.
  claim every dye: Dye {
    @jars.sum(jar => jar.amount_of(dye)) + @cells.sum(cell => cell.sap.amount_of(dye))
      == @added.amount_of(dye)
  }
  // Each drop was given to one of the jars, and none holds more of a dye than it was given.
  claim @given.size == @jars.size
  claim every dye: Dye {
    @given.sum(jar => jar.amount_of(dye)) == @added.amount_of(dye)
  }
  claim every number, jar in @jars { jar.has_no_more_dye_than(@given[number]) }
  // Water only ever leaves by evaporating.
  claim @jars.sum(jar => jar.water) + @cells.sum(cell => cell.sap.water) + @evaporated
    == @added.water
  claim every link in @links { link.a < link.b < @cells.size }
  claim every cell in @cells { cell.is_within_room() }
  claim @veins.size == @cells.size
  // Only these methods change what anything holds, and each one's claims say just how.
  claim every method except [add_cell, pour, drink, evaporate, seep_through] {
    @jars == old @jars and @cells == old @cells
  }
  claim every method except [pour] { @given == old @given }

pub fn Plumbing.new(jar_count: u8) -> Plumbing {
  Plumbing { jars: List.filled(jar_count, Sap {}), given: List.filled(jar_count, Sap {}) }
}

// ## Building

// Adds a cell that's full of clear water. Cells are numbered in the order that they're added.
pub fn Plumbing.add_cell(edit self, size: CellSize, vein: Vein) {
  require @added.water + size * water_per_size <= Size.largest()
  claim @cells == old @cells + [Cell { size, sap: Sap { water: size * water_per_size } }]
  claim @veins == old @veins + [vein] and @jars == old @jars and @links == old @links

  @cells.push(Cell { size, sap: Sap { water: size * water_per_size } })
  @veins.push(vein)
  @added.water += size * water_per_size
}

// Links a cell to a later one. Links are numbered in the order that they're made.
pub fn Plumbing.join(edit self, a: Size, b: Size, ease: Thousandths) {
  require a < b < @cells.size

  @links.push(Link { a, b, ease })
}

pub fn Plumbing.cut(edit self, link: Size) {
  require link < @links.size
  claim @links[link] == Link { ..old @links[link], is_cut: true }
  claim every other, was in old @links { other == link or @links[other] == was }
  claim identical(self, Plumbing { ..old self, links: @links })

  @links[link].is_cut = true
}

// ## The jars

pub fn Plumbing.pour(edit self, jar: Size, sap: Sap) {
  require jar < @jars.size and @added.can_mix_with(sap)
  claim every dye: Dye {
    @added.amount_of(dye) == (old @added).amount_of(dye) + sap.amount_of(dye)
  }

  claim @added.water == old @added.water + sap.water
  claim every other, before in old @jars { other == jar or @jars[other] == before }
  claim identical(self, Plumbing { ..old self, jars: @jars, given: @given, added: @added })

  // The dye is counted as given to this jar, and to no other.
  claim every number, before in old @given {
    every dye: Dye {
      @given[number].amount_of(dye)
        == before.amount_of(dye) + if number == jar { sap.amount_of(dye) } else { 0 }
    }
  }

  @jars[jar].mix_in(sap)
  @given[jar].mix_in(Sap { ..sap, water: 0 })
  @added.mix_in(sap)
}

// A cell that stands in a jar fills itself from it, as far as the jar's water lasts.
pub fn Plumbing.drink(edit self, jar: Size, cell: Size) {
  require jar < @jars.size and cell < @cells.size
  spec was = old @cells[cell]
  claim @cells[cell].sap.water
    == max(was.sap.water, min(was.room(), was.sap.water + old @jars[jar].water))
  claim @cells[cell].size == was.size
  claim every other, before in old @cells { other == cell or @cells[other] == before }
  claim every other, before in old @jars { other == jar or @jars[other] == before }
  claim identical(self, Plumbing { ..old self, jars: @jars, cells: @cells })

  // The cell gets the jar's dye in proportion to the water that it drinks.
  claim identical(self, old self)
    or has_flowed(old @jars[jar], was.sap, @jars[jar], @cells[cell].sap)

  water = min(@cells[cell].room() - @cells[cell].sap.water, @jars[jar].water)
  if water <= 0 { return }
  transfer(edit @jars[jar], edit @cells[cell].sap, water)
}

// ## The flower

// Each cell loses its own share of its water to the air, and keeps all of its dye.
pub fn Plumbing.evaporate(edit self, rates: [Millionths]) {
  require rates.size == @cells.size
  claim @cells.size == old @cells.size
  claim @cells == dried(old @cells, rates)
  claim identical(self, Plumbing { ..old self, cells: @cells, evaporated: @evaporated })

  for k, rate in rates {
    vapor = @cells[k].sap.water * rate / 1_000_000
    @cells[k].sap.water -= vapor
    @evaporated += vapor
  }
}

pub spec fn dried(cells: [Cell], rates: [Millionths]) -> [Cell] {
  require rates.size == cells.size

  range_list(0, cells.size).map(k => after_drying(cells[k], rates[k]))
}

spec fn after_drying(cell: Cell, rate: Millionths) -> Cell {
  water = cell.sap.water - cell.sap.water * rate / 1_000_000
  Cell { ..cell, sap: Sap { ..cell.sap, water } }
}

// Lets water through one link. This is the only way that it gets from one cell to another.
pub fn Plumbing.seep_through(edit self, number: Size) {
  require number < @links.size
  spec link = old @links[number]
  spec a = old @cells[link.a]
  spec b = old @cells[link.b]
  claim identical(self, Plumbing { ..old self, cells: @cells })
  claim is_trade(@cells, old @cells, link.a, link.b)

  // Nothing crosses a cut.
  claim if link.is_cut { @cells == old @cells }

  // Water only moves toward the thirstier cell, and dye only moves in proportion to water.
  claim if @cells[link.a].sap.water > a.sap.water {
    a.is_thirstier_than(b) and has_flowed(b.sap, a.sap, @cells[link.b].sap, @cells[link.a].sap)
  }

  claim if @cells[link.b].sap.water > b.sap.water {
    b.is_thirstier_than(a) and has_flowed(a.sap, b.sap, @cells[link.a].sap, @cells[link.b].sap)
  }

  claim if @cells[link.a].sap.water == a.sap.water { @cells == old @cells }

  // Neither cell ends up fuller, or thirstier, than both of them were.
  claim @cells[link.a].is_between(a, b) and @cells[link.b].is_between(a, b)

  // An open link passes all that's pulled through it.
  claim link.is_cut
    or @cells[link.b].sap.water == b.sap.water + pull(a, b, link.ease) - pull(b, a, link.ease)

  open = @links[number]
  if open.is_cut { return }
  is_backward = @cells[open.a].is_thirstier_than(@cells[open.b])
  giver = if is_backward { open.b } else { open.a }
  taker = if is_backward { open.a } else { open.b }
  water = pull(@cells[giver], @cells[taker], open.ease)
  if water == 0 { return }
  @cells.edit_two(giver, taker, (edit from, edit to) => transfer(edit from.sap, edit to.sap, water))
  proof stays_between((old @cells)[giver], (old @cells)[taker], @cells[giver], @cells[taker])
}

pub spec fn Plumbing.differs_only_in_cells(self, other: Plumbing) -> Bool {
  (@jars, @given, @veins, @links, @added, @evaporated)
    == (other.jars, other.given, other.veins, other.links, other.added, other.evaporated)
}

pub spec fn Plumbing.is_white(self) -> Bool {
  every cell in @cells { cell.sap.all_dye() == 0 }
}

pub spec fn Plumbing.is_uncut(self) -> Bool {
  every link in @links { not link.is_cut }
}

// The links are the same ones, between the same veins' tissue, and no cut has healed.
pub spec fn Plumbing.keeps_cuts_of(self, earlier: Plumbing) -> Bool {
  @veins == earlier.veins and @links.size == earlier.links.size and every k, link in earlier.links {
    @links[k] == link or @links[k] == Link { ..link, is_cut: true }
  }
}

// There may be new cuts, but no water or dye has been added or moved.
pub spec fn Plumbing.is_only_cut_since(self, earlier: Plumbing) -> Bool {
  @keeps_cuts_of(earlier)
    and (@jars, @given, @cells, @added)
      == (earlier.jars, earlier.given, earlier.cells, earlier.added)
}
