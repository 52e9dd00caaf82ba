import shading { vec2 }

fn run(edit world: World, seconds: Int) {
  for _ in 0..seconds * 60 { world.step() }
}

fn drag(edit world: World, from: Vec2, to: Vec2) {
  var hand = Hand()
  for gesture in [Gesture.press(from), :move(to), :release] { hand.apply(gesture, edit world) }
}

fn on_strand(world: World, number: Int) -> Vec2 { world.ribbons()[number].curve.point(0.4) }

test "a jar that's dragged onto another trades places with it, under the same strands" {
  var world = World(1)
  expect world.sources() == [1, 1, 2, 2, 4, 4]
  drag(edit world, vec2(-19, 90), vec2(21, 90))
  run(edit world, 2)
  expect world.sources() == [4, 4, 2, 2, 1, 1]
}

test "a strand gets nothing while its jar is being carried" {
  var world = World(1), hand = Hand()
  hand.apply(:press(vec2(-19, 90)), edit world)
  hand.apply(:move(vec2(0, 90)), edit world)
  run(edit world, 1)
  expect world.sources() == [none, none, 2, 2, 4, 4]
  expect world.tips[0].at.y < jars.mouth_y
}

test "a strand drinks from the jar that it's dropped in, once it gets there" {
  var world = World(1)
  drag(edit world, on_strand(world, 2), vec2(33, 85))
  expect world.sources() == [1, 1, 2, 2, none, none]
  run(edit world, 1)
  expect world.sources() == [1, 1, 2, 2, 5, 5]
}

test "a strand that's left in the air wilts its own side of the bloom" {
  var world = World(1)
  drag(edit world, on_strand(world, 0), vec2(-30, 66))
  run(edit world, 30)
  expect world.poses.count(pose => pose.wilt > 0.6) >= 8
  for pose in world.poses {
    feeders = List.filled_by(11, column => pose.feeder(column))
    if feeders.all(vein => vein < 2) { expect pose.wilt > 0.6 and pose.point(0, 1).x < 0 }
    if feeders.all(vein => vein >= 2) { expect pose.wilt == 0 }
  }
}

test "a press and a release in one place moves nothing" {
  var world = World(1), hand = Hand()
  hand.apply(:press(each(vec2(-19, 90), on_strand(world, 1))), edit world)
  hand.apply(:release, edit world)
  expect world == World(1)
}

data Point { x: i8, y: u8 }
type Fumble = press(Point) | move(Point) | release | wait

fn Point.in_room(self) -> Vec2 { vec2(F32(@x) * 0.5, 100 - F32(@y) * 0.4) }

test "however the hand fumbles, strands stay whole and each place has one jar" (
  fumbles: List<Fumble>,
) {
  var world = World(1), hand = Hand()
  for fumble in fumbles {
    match fumble {
      :press(point) => hand.apply(:press(point.in_room()), edit world)
      :move(point) => hand.apply(:move(point.in_room()), edit world)
      :release => hand.apply(:release, edit world)
      :wait => world.step()
    }
  }

  expect world.jars.map(jar => jar.place).sorted() == [0, 1, 2, 3, 4, 5]
  for seam in 0..stem.seam_count {
    expect stem.is_slit(world.plumbing, seam) or world.tips[seam] == world.tips[seam + 1]
  }
}
