import ./sap { Sap }

test "the dropper runs out when there's too much dye to count" {
  var plumbing = World(1).plumbing
  plumbing.pour(0, Sap { red: (Size.largest() / jars.drop_size - 10) * jars.drop_size })
  var world = World { ..World(1), plumbing }
  world.squeeze_dropper(3, :red)
  expect world.squeeze_dropper(3, :red) fails dropper.Refusal.used_up
  expect world.squeeze_dropper(3, :blue) succeeds
}
