import ./hand { Hand }

// Draws the knife along a straight line, which the browser reports in this many moves.
fn slash(edit world: World, from: Vec2, to: Vec2, moves: Int) {
  var hand = Hand()
  hand.apply(:pick_up(:knife), edit world)
  hand.apply(:press(from), edit world)
  for k in 1..=moves {
    hand.apply(:move(from.mix(to, F32(k) / F32(moves))), edit world)
  }

  hand.apply(:release, edit world)
}

fn cuts_in(world: World, number: Int) -> List<Spot> {
  List
    .filled_by(110, k => Spot.numbered(number * 110 + k))
    .filter(spot => petal.is_nicked(world.plumbing, spot))
}

test "no dye gets past a quick stroke right across a small petal" {
  var world = World(1)
  pose = copy world.poses[41]
  slash(edit world, pose.point(-0.95, 0.5), pose.point(0.95, 0.5), 4)
  for _ in 0..600 { world.step() }
  cells = petal.cells_of(world.plumbing, 41)
  beyond = cuts_in(world, 41)[0].row * 11
  expect cells[..beyond].sum(cell => cell.sap.all_dye()) > 0
  expect cells[beyond..].sum(cell => cell.sap.all_dye()) == 0
}
