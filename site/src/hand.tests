import shading { vec2 }
import ./dropper
import ./landmarks { clear_jar, lamp_head, red_jar }
import ./sap { Sap }
import ./specimen { age_seconds, cuts_in_bloom, handle }

fn drag(edit world: World, from: Vec2, to: Vec2, tool: Tool = :move) {
  var hand = Hand()
  for gesture in [Gesture.pick_up(tool), :press(from), :move(to), :release] {
    handle(edit hand, gesture, edit world)
  }
}

fn on_strand(world: World, number: Int) -> Vec2 { world.ribbons()[number].curve.point(0.4) }

test "a jar that's dragged onto another trades places with it, under the same strands" {
  var world = World.opening()
  expect world.sources() == [1, 1, 2, 2, 4, 4]
  drag(edit world, red_jar, vec2(21, 90))
  age_seconds(edit world, 2)
  expect world.sources() == [4, 4, 2, 2, 1, 1]
}

test "a strand gets nothing while its jar is being carried" {
  var world = World.opening(), hand = Hand()
  handle(edit hand, :press(red_jar), edit world)
  handle(edit hand, :move(vec2(0, 90)), edit world)
  age_seconds(edit world, 1)
  expect world.sources() == [none, none, 2, 2, 4, 4]
  expect world.tips[0].at.y < jars.mouth_y
}

test "a strand drinks from the jar that it's dropped in, once it gets there" {
  var world = World.opening()
  drag(edit world, on_strand(world, 2), vec2(33, 85))
  expect world.sources() == [1, 1, 2, 2, none, none]
  age_seconds(edit world, 1)
  expect world.sources() == [1, 1, 2, 2, 5, 5]
}

test "a strand that's left in the air wilts its own side of the bloom" {
  var world = World.opening()
  drag(edit world, on_strand(world, 0), vec2(-30, 66))
  age_seconds(edit world, 30)
  expect world.poses.count(pose => pose.wilt > 0.6) >= 8
  for pose in world.poses {
    feeders = List.filled_by(11, column => pose.feeder(column))
    if feeders.all(vein => vein < 2) { expect pose.wilt > 0.6 and pose.point(0, 1).x < 0 }
    if feeders.all(vein => vein >= 2) { expect pose.wilt == 0 }
  }
}

test "a press and a release in one place moves nothing" {
  var world = World.opening(), hand = Hand()
  handle(edit hand, :press(each(red_jar, on_strand(world, 1))), edit world)
  handle(edit hand, :release, edit world)
  expect world == World.opening()
}

test "the knife slits the seam that it touches, and the right side springs into the next jar" {
  var world = World(1, [2; 6])
  seam = each(0..5)
  at = on_strand(world, 0) + vec2(F32(seam - 2) * 0.7, 0)
  drag(edit world, at, at, tool: :knife)
  age_seconds(edit world, 1)
  expect world.sources() == List.filled_by(6, vein => Size.of(if vein <= seam { 2 } else { 3 }))
  expect stem.strands(world.plumbing).size == 2
}

test "a wobbly stroke makes one cut across the petal that's under it" {
  var world = World.opening()
  uppermost = world.poses.size - 1
  pose = world.poses[uppermost]
  drag(edit world, pose.point(-0.8, 0.7), pose.point(0.8, 0.85), tool: :knife)
  expect cuts_in_bloom(world)
    == List.filled_by(11, column => Spot { petal: uppermost, column, row: 6 })
}

test "the knife does nothing to the board" {
  var world = World.opening()
  drag(edit world, vec2(-60, 10), vec2(-45, 60), tool: :knife)
  expect world == World.opening()
}

test "a tap switches an appliance, even with a shaky finger, and a drag leaves it on" {
  var world = World.opening()
  drag(edit world, lamp_head, vec2(53.4, 38), tool: each(Tool.all))
  expect world.air.lamp.is_on and not world.air.fan.is_on
  drag(edit world, vec2(55, 38), vec2(47, 30))
  expect world.air.lamp.is_on and (world.air.lamp.head - vec2(45, 30)).length() < 0.01
  drag(edit world, vec2(45, 30), vec2(45, 30.4))
  expect not world.air.lamp.is_on
}

test "a tap with the dropper puts one drop of its own color in the jar under it" {
  (tool, drop) = each(
    (Tool.red, Sap { red: 1_000_000_000 }),
    (Tool.yellow, Sap { yellow: 1_000_000_000 }),
    (Tool.blue, Sap { blue: 1_000_000_000 }),
  )

  // The clear jar trades places with the red one first, so its number isn't its place.
  var world = World.opening()
  drag(edit world, clear_jar, red_jar)
  age_seconds(edit world, 1)
  var expected = copy world.plumbing.jars
  expected[3].mix_in(drop)
  drag(edit world, red_jar, red_jar, tool: tool)
  expect world.plumbing.jars == expected
}

test "water tops a jar up to its brim, and no further" {
  var world = World.opening()
  age_seconds(edit world, 1)
  before = copy world.plumbing.jars[1]
  drag(edit world, red_jar, red_jar, tool: :water)
  expect drag(edit world, red_jar, red_jar, tool: :water) fails dropper.Refusal.brimming
  expect world.plumbing.jars[1] == Sap { ..before, water: 5_000_000_000 }
}

fn drunk_from(world: World, jar: Int) -> Int { jars.capacity - world.plumbing.jars[jar].water }

test "the fan and the lamp each make the near side drink faster, and hardly touch the far side" {
  (kind, near_jar, far_jar) = each((Kind.fan, 1, 4), (Kind.lamp, 4, 1))
  var still = World.opening(), world = World.opening()
  world.air.switch(kind)
  age_seconds(edit still, 20)
  age_seconds(edit world, 20)
  gain = drunk_from(world, near_jar) - drunk_from(still, near_jar)
  expect gain > drunk_from(still, near_jar) / 2
  expect drunk_from(world, far_jar) - drunk_from(still, far_jar) < gain / 2
}

data Point { x: i8, y: u8 }
type Fumble = pick_up(Tool) | press(Point) | move(Point) | release | wait

fn Point.in_room(self) -> Vec2 { vec2(F32(@x) * 0.5, 100 - F32(@y) * 0.4) }

test "however the hand fumbles, strands stay whole and each place has one jar" (
  fumbles: List<Fumble>,
) {
  var world = World.opening(), hand = Hand()
  for fumble in fumbles {
    match fumble {
      :pick_up(tool) => handle(edit hand, :pick_up(tool), edit world)
      :press(point) => handle(edit hand, :press(point.in_room()), edit world) catch _ { continue }
      :move(point) => handle(edit hand, :move(point.in_room()), edit world)
      :release => handle(edit hand, :release, edit world)
      :wait => world.step()
    }
  }

  expect world.jars.map(jar => jar.place).sorted() == [0, 1, 2, 3, 4, 5]
  for seam in 0..stem.seam_count {
    expect stem.is_slit(world.plumbing, seam) or world.tips[seam] == world.tips[seam + 1]
  }
}
