import ./sap { Sap }
import ./specimen { age_seconds }

test "the dropper runs out when there's too much dye to count" {
  var plumbing = World.opening().plumbing
  plumbing.pour(0, Sap { red: (Size.largest() / jars.drop_size - 10) * jars.drop_size })
  var world = World { ..World.opening(), plumbing }
  world.squeeze_dropper(3, :red)
  expect world.squeeze_dropper(3, :red) fails dropper.Refusal.used_up
  expect world.squeeze_dropper(3, :blue) succeeds
}

test "a jar with all the dye that can be counted is set out again with every drop" {
  var plumbing = World.opening().plumbing
  plumbing.pour(3, Sap { red: (Size.largest() / jars.drop_size - 9) * jars.drop_size })
  var world = World(2, [3; 6], lineup: Lineup.of(World.opening().jars, plumbing))
  expect world.plumbing.jars == plumbing.jars
  age_seconds(edit world, 10)
  expect world.squeeze_dropper(2, :red) fails dropper.Refusal.used_up
}

test "the fan and the lamp only stir a petal from where its water leaves it" {
  var world = World.opening()
  world.air.switch(each(Kind.all))
  age_seconds(edit world, 1)
  for number, fresh in World.opening().poses {
    pose = world.poses[number]
    at_rest = Pose { ..fresh, wilt: F32(wilting.wilt_of(world.plumbing, number)) / 1000 }
    expect (pose.point(0, 1) - at_rest.point(0, 1)).length() < 0.5 + pose.length * 0.05
  }
}

// The claims about cuts are about links. A stray one would carry water past a cut that's drawn.
test "only neighboring cells are linked, and each pair just once" {
  world = World.opening(seed: each(1, 2))
  var expected = List<(Int, Int)>()
  for cell in 0..84 {
    if cell >= 6 { expected.push((cell - 6, cell)) }
    if cell % 6 > 0 { expected.push((cell - 1, cell)) }
  }

  for k in 0..42 * 110 {
    (cell, row, column) = (84 + k, k % 110 / 11, k % 11)
    expected.push(
      (if row == 0 { 78 + world.poses[k / 110].feeder(column) } else { cell - 11 }, cell)
    )
    if column > 0 and row < 9 { expected.push((cell - 1, cell)) }
  }

  expect world.plumbing.links.map(link => (Int(link.a), Int(link.b))).sorted() == expected.sorted()
}

test "a cut right across any petal, at any row, severs all that lies beyond it" {
  (number, row) = (each(0..42), each(0..10))
  var world = World(1, [2; 6])
  for column in 0..11 { world.nick(Spot { petal: number, column, row }) }
  (first, end) = (84 + number * 110 + row * 11, 84 + (number + 1) * 110)
  expect world.plumbing.links.all(
    link => link.is_cut == ((first <= link.a < end) != (first <= link.b < end))
  )
}
