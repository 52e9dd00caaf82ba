// Helpers with which a test handles a flower, ages it and examines it, without a classroom.
import ./hand { Gesture, Hand }
import ./petal { Spot }
import ./sap { Sap }
import ./stem
import ./world { World }

// There are no photographs on the board.
pub fn handle(edit hand: Hand, gesture: Gesture, edit world: World) {
  _ = hand.apply(gesture, edit world, 0)
}

pub fn age_seconds(edit world: World, seconds: Int) {
  for _ in 0..seconds * 60 { world.step() }
}

// How many veins each strand has, from the left.
pub fn strand_sizes(world: World) -> List<Int> {
  stem.strands(world.plumbing).map(strand => strand.last - strand.first + 1)
}

// The cells of this petal that have a cut on their inner side.
pub fn cuts_in_petal(world: World, number: Int) -> List<Spot> {
  List
    .filled_by(110, k => Spot.numbered(number * 110 + k))
    .filter(spot => petal.is_nicked(world.plumbing, spot))
}

pub fn cuts_in_bloom(world: World) -> List<Spot> {
  List.filled_by(42, number => number).flat_map(number => cuts_in_petal(world, number))
}

// What's in this cell of every petal, all together.
pub fn sap_at(world: World, column: Int, row: Int) -> Sap {
  var sum = Sap {}
  for number in 0..world.poses.size {
    sum.mix_in(world.plumbing.cells[Spot { petal: number, column, row }.cell()].sap)
  }

  sum
}
