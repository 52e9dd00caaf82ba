import ./world { World }

test "wisps rise only from the petal that's losing water" {
  world = World.opening()
  var drying: List<Millionths> = List.filled(world.drying.size, 0), wisps = List<Wisp>()
  drying[petal.first_cell(0)..petal.first_cell(1)].fill(10_000)
  for seed in 0..200 {
    wisps += rising_from(world.plumbing, world.poses, drying, seed)
  }

  expect wisps.size > 20
  expect wisps.all(wisp => (wisp.at - world.poses[0].point(0, 0.6)).length() < 20)
}
