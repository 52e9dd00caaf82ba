// How far a petal has wilted.
must not panic

import ./bloom { Pose }
import ./cell { Cell, Thousandths }
import ./petal { PetalNumber, has_petals }
import ./plumbing { Plumbing }

// A petal stands firm while it's this many thousandths full, and hangs quite limp at the second.
const firm_from = 750
const limp_at = 200

fn fullness(cells: [Cell]) -> Int {
  proved require cells.size == petal.cell_count and every cell in cells { cell.is_within_room() }

  cells.sum(cell => cell.sap.water) * 1000 / cells.sum(cell => cell.room())
}

// This runs from 0 for a firm petal to 1000 for a limp one.
pub fn wilt_of(plumbing: Plumbing, number: PetalNumber) -> Thousandths {
  proved require has_petals(plumbing, number + 1)
  claim (result == 0) == (water_in(plumbing, number) * 4 >= room_in(plumbing, number) * 3)
  claim if water_in(plumbing, number) * 5 <= room_in(plumbing, number) { result == 1000 }

  // It gets there by degrees: a petal that's half full has wilted by about half.
  claim if water_in(plumbing, number) * 2 == room_in(plumbing, number) { 400 <= result <= 600 }

  shortfall = firm_from - fullness(petal.cells_of(plumbing, number))
  (shortfall * 1000 / (firm_from - limp_at)).clamp(0, 1000)
}

// Of two petals of one size, the one with more water is never the more wilted. That holds whatever
// dye is in them, and whatever is in the rest of their flowers, so only a petal's own water counts.
pub proof fn wilts_by_its_own_water(
  one: Plumbing,
  a: PetalNumber,
  other: Plumbing,
  b: PetalNumber,
) {
  require has_petals(one, a + 1) and has_petals(other, b + 1)
  require room_in(one, a) == room_in(other, b) and water_in(one, a) >= water_in(other, b)
  claim if wilt_of(one, a) returns wetter and wilt_of(other, b) returns drier { wetter <= drier }
}

// Gives each petal's pose its wilt, for the picture.
pub fn show(plumbing: Plumbing, edit poses: [Pose]) {
  proved require poses.size == bloom.petal_count and has_petals(plumbing, poses.size)
  claim is_shown(plumbing, poses)

  for number, edit pose in poses { pose.wilt = F32(wilt_of(plumbing, number)) / 1000 }
}

pub spec fn is_shown(plumbing: Plumbing, poses: [Pose]) -> Bool {
  poses.size == bloom.petal_count
    and has_petals(plumbing, poses.size)
    and every number, pose in poses { identical(pose.wilt, F32(wilt_of(plumbing, number)) / 1000) }
}

spec fn water_in(plumbing: Plumbing, number: PetalNumber) -> Int {
  require has_petals(plumbing, number + 1)

  petal.cells_of(plumbing, number).sum(cell => cell.sap.water)
}

spec fn room_in(plumbing: Plumbing, number: PetalNumber) -> Int {
  require has_petals(plumbing, number + 1)

  petal.cells_of(plumbing, number).sum(cell => cell.room())
}
