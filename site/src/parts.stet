// What it means for a part of the flower to keep what it holds. A part is any set of cells, given
// by their numbers. None of this runs: it's for the claims about cuts and thirst.
import ./cell { Cell }
import ./plumbing { Link }
import ./sap { Dye }

// Every link across the part's border is cut. That's also true of the whole flower.
pub spec fn is_severed(part: Set<Int>, links: [Link]) -> Bool {
  every link in links { link.is_cut or part.has(link.a) == part.has(link.b) }
}

// How much of this dye a cell holds, or with no dye, how much water.
spec fn content(cell: Cell, dye: Dye?) -> Int {
  if dye is some(color) { cell.sap.amount_of(color) } else { cell.sap.water }
}

// The content of those among the first `count` cells that are in the part.
spec fn total(part: Set<Int>, cells: [Cell], dye: Dye?, count: Int) -> Int {
  if not 0 < count <= cells.size { return 0 }
  last = if part.has(count - 1) { content(cells[count - 1], dye) } else { 0 }
  total(part, cells, dye, count - 1) + last
}

pub spec fn holds_the_same(part: Set<Int>, now: [Cell], before: [Cell]) -> Bool {
  every dye: Dye? {
    total(part, now, dye, now.size) == total(part, before, dye, before.size)
  }
}

// Only cells a and b have changed, and whatever one of them lost, the other gained.
pub spec fn is_trade(now: [Cell], before: [Cell], a: Int, b: Int) -> Bool {
  0 <= a < b < now.size
    and now.size == before.size
    and every k in 0..now.size { k == a or k == b or now[k] == before[k] }
    and every dye: Dye? {
      content(now[a], dye) + content(now[b], dye)
        == content(before[a], dye) + content(before[b], dye)
    }
}

// A trade can't change what a part holds, unless it crosses that part's border.
pub proof fn trade_stays_within(part: Set<Int>, now: [Cell], before: [Cell], a: Int, b: Int) {
  require is_trade(now, before, a, b)
  claim if part.has(a) == part.has(b) { holds_the_same(part, now, before) }

  prove every dye: Dye? {
    if part.has(a) == part.has(b) {
      total(part, now, dye, now.size) == total(part, before, dye, now.size)
    }
  }
}

// No cell of the part is now fuller than its fullest was before, in whole levels.
pub spec fn gets_no_fuller(part: Set<Int>, now: [Cell], before: [Cell]) -> Bool {
  every level: Int {
    if none_exceeds(part, before, level) { none_exceeds(part, now, level) }
  }
}

// No cell of the part is now thirstier than its thirstiest was before, in whole levels.
pub spec fn gets_no_thirstier(part: Set<Int>, now: [Cell], before: [Cell]) -> Bool {
  every level: Int {
    if all_reach(part, before, level) { all_reach(part, now, level) }
  }
}

spec fn none_exceeds(part: Set<Int>, cells: [Cell], level: Int) -> Bool {
  every k, cell in cells {
    if part.has(k) { not cell.exceeds(level) }
  }
}

spec fn all_reach(part: Set<Int>, cells: [Cell], level: Int) -> Bool {
  every k, cell in cells {
    if part.has(k) { cell.reaches(level) }
  }
}
