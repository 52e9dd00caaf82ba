// The tissue of the petals. Each is a grid of cells, whose rows run from its base to its rim, and
// in which every second column is a vein. They follow the stem in the plumbing, one after another.
import ./bloom
import ./cell { Cell, Thousandths, water_per_size }
import ./plumbing { Plumbing }
import ./stem { Vein }

pub const columns = 11
pub const rows = 10
pub const cell_count = columns * rows
const link_count = cell_count + (columns - 1) * (rows - 1)

const cell_size = 2
pub const full_water = cell_count * cell_size * water_per_size

// Water spreads sideways slowly, and hardly at all between tissue that different veins of the stem
// feed. A slit between those veins stops even that.
const sideways_ease = 120
const border_ease = 10

pub type PetalNumber = Int where 0 <= it < bloom.petal_count
pub type Column = Int where 0 <= it < columns
pub type Row = Int where 0 <= it < rows

// One cell of one petal.
pub data Spot { petal: PetalNumber, column: Column, row: Row }

// Counts through all the petals' cells, in the order that the plumbing has them.
pub fn Spot.numbered(k: Int) -> Spot {
  require 0 <= k < bloom.petal_count * cell_count

  Spot { petal: k / cell_count, column: k % columns, row: k / columns % rows }
}

pub fn Spot.cell(self) -> Int { first_cell(@petal) + @row * columns + @column }

// The link that feeds this cell from the direction of the petal's base.
fn Spot.inner_link(self) -> Int {
  stem.link_count + @petal * link_count + @row * columns + @column
}

pub fn first_cell(petal: PetalNumber) -> Int { stem.cell_count + petal * cell_count }

pub fn is_vein(column: Int) -> Bool { column % 2 == 1 }

// The plumbing has the cells and links of the stem, and of at least this many petals.
pub spec fn has_petals(plumbing: Plumbing, count: Int) -> Bool {
  plumbing.cells.size >= stem.cell_count + count * cell_count
    and plumbing.links.size >= stem.link_count + count * link_count
}

pub fn cells_of(plumbing: Plumbing, petal: PetalNumber) -> [Cell] {
  proved require has_petals(plumbing, petal + 1)
  claim result.size == columns * rows
  claim every spot: Spot {
    if spot.petal == petal {
      result[spot.row * columns + spot.column] == plumbing.cells[spot.cell()]
    }
  }

  plumbing.cells[first_cell(petal)..first_cell(petal) + cell_count]
}

// Adds the next petal. `feeder` says which of the stem's veins each column grows from.
pub fn grow(edit plumbing: Plumbing, feeder: fn(Column) -> Vein) {
  proved require plumbing.cells.size >= stem.cell_count
  proved require plumbing.added.water + full_water <= Size.largest()
  claim plumbing.cells.size == old plumbing.cells.size + cell_count
  claim plumbing.links.size == old plumbing.links.size + link_count
  claim plumbing.added.water == old plumbing.added.water + full_water

  first = plumbing.cells.size
  feeders: List<Vein> = List.filled_by(columns, column => feeder(column))
  for k in 0..cell_count {
    invariant plumbing.added.water == old plumbing.added.water + k * cell_size * water_per_size

    plumbing.add_cell(cell_size, feeders[k % columns])
  }

  for k in 0..cell_count {
    inner = if k < columns {
      stem.cell_at(feeders[k], stem.level_count - 1)
    } else {
      first + k - columns
    }

    plumbing.join(inner, first + k, outward_ease(k % columns, k / columns, feeders))
  }

  // The rim is a fringe of separate teeth, so dye that gets there is never rinsed sideways.
  for k in 0..cell_count - columns {
    invariant plumbing.links.size == old plumbing.links.size + cell_count + k - k.ceil_div(columns)

    column = k % columns
    if column == 0 { continue }
    ease = if feeders[column - 1] == feeders[column] { sideways_ease } else { border_ease }
    plumbing.join(first + k - 1, first + k, ease)
  }
}

// How easily water enters a cell from the one inside it. The veins fray out before the rim, which
// is fed evenly.
fn outward_ease(column: Column, row: Row, feeders: [Vein]) -> Thousandths {
  if row == rows - 1 { return 260 }
  if is_vein(column) { return 1000 }

  // A column between veins lives on what they give it sideways. If a slit could part it from them
  // all, it has to carry enough water of its own, or the petal would droop.
  own = feeders.get(column)
  if feeders.get(column - 1) == own or feeders.get(column + 1) == own { 50 + row * 14 } else { 350 }
}

// Cuts across the petal, just on the inner side of this cell.
pub fn nick(edit plumbing: Plumbing, spot: Spot) {
  proved require has_petals(plumbing, spot.petal + 1)

  plumbing.cut(spot.inner_link())
}

pub fn is_nicked(plumbing: Plumbing, spot: Spot) -> Bool {
  proved require has_petals(plumbing, spot.petal + 1)

  plumbing.links[spot.inner_link()].is_cut
}

// The millionths of its water that a cell loses at each step, in still air. The thin, frilled rim
// dries fastest, which is why dye ends up there.
pub fn openness(column: Column, row: Row) -> Int {
  if row == rows - 1 { 6500 } else if is_vein(column) { 200 } else { 200 + row * 90 }
}
