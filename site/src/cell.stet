// A small piece of the flower's tissue, and the rule for how much water it gives to a neighbor.
import ./sap { Sap }

// A full cell holds this much water for each unit of its size.
pub const water_per_size = 50_000

pub type CellSize = Int where 1 <= it <= 1000
pub type Thousandths = Int where 0 <= it <= 1000

pub data Cell { size: CellSize, sap: Sap }

pub fn Cell.room(self) -> Size { @size * water_per_size }

pub spec fn Cell.is_within_room(self) -> Bool { @sap.water <= @size * water_per_size }

// Thirst is the share of a cell that's empty, so a large cell and a small one can be compared.
pub fn Cell.is_thirstier_than(self, other: Cell) -> Bool {
  proved require @is_within_room() and other.is_within_room()
  claim result
    == ((@room() - @sap.water) * other.room() > (other.room() - other.sap.water) * @room())

  @sap.water * other.size < other.sap.water * @size
}

// A level is an amount of water for each unit of a cell's size.
pub spec fn Cell.reaches(self, level: Int) -> Bool { @sap.water >= level * @size }

pub spec fn Cell.exceeds(self, level: Int) -> Bool { @sap.water > level * @size }

pub spec fn Cell.is_between(self, one: Cell, other: Cell) -> Bool {
  every level: Int {
    (@reaches(level) or not one.reaches(level) or not other.reaches(level))
      and (one.exceeds(level) or other.exceeds(level) or not @exceeds(level))
  }
}

// Water that doesn't overshoot leaves both cells between the levels that they started at.
pub proof fn stays_between(giver: Cell, taker: Cell, gave: Cell, took: Cell) {
  require gave.size == giver.size and gave.sap.water <= giver.sap.water
  require took.size == taker.size and took.sap.water >= taker.sap.water
  require gave.sap.water * took.size >= took.sap.water * gave.size
  claim gave.is_between(giver, taker) and took.is_between(giver, taker)
}

// How much water `taker` draws from `giver`. With an `ease` of 1000, they end up equally thirsty.
pub fn pull(giver: Cell, taker: Cell, ease: Thousandths) -> Size {
  proved require giver.is_within_room() and taker.is_within_room()
  spec gap = giver.sap.water * taker.size - taker.sap.water * giver.size
  claim result == max(gap, 0) / (giver.size + taker.size) * ease / 1000
  claim if result > 0 { taker.is_thirstier_than(giver) }
  claim result <= giver.sap.water

  // The giver is never left the thirstier of the two, so water can't slosh back and forth.
  claim if result > 0 {
    (giver.sap.water - result) * taker.size >= (taker.sap.water + result) * giver.size
  }

  if not taker.is_thirstier_than(giver) { return 0 }
  to_level =
    (giver.sap.water * taker.size - taker.sap.water * giver.size) / (giver.size + taker.size)
  to_level * ease / 1000
}

test "a cell pulls by how thirsty it is, and not by how little it holds" {
  small = Cell { size: 1, sap: Sap { water: 40_000 } }
  large = Cell { size: 3, sap: Sap { water: 60_000 } }
  expect pull(large, small, 1000) == 0
  expect pull(small, large, 1000) == 15_000
  expect pull(small, large, 100) == 1500
}
