import ./sap { Sap }

test "the dropper runs out when there's too much dye to count" {
  var plumbing = World(1).plumbing
  plumbing.pour(0, Sap { red: (Size.largest() / jars.drop_size - 10) * jars.drop_size })
  var world = World { ..World(1), plumbing }
  world.squeeze_dropper(3, :red)
  expect world.squeeze_dropper(3, :red) fails dropper.Refusal.used_up
  expect world.squeeze_dropper(3, :blue) succeeds
}

test "the fan and the lamp only stir a petal from where its water leaves it" {
  var world = World(1)
  world.air.switch(each(Kind.all))
  for _ in 0..60 { world.step() }
  for number, fresh in World(1).poses {
    pose = world.poses[number]
    at_rest = Pose { ..fresh, wilt: F32(wilting.wilt_of(world.plumbing, number)) / 1000 }
    expect (pose.point(0, 1) - at_rest.point(0, 1)).length() < 0.5 + pose.length * 0.05
  }
}
