// A press belongs to what's drawn in front at its place.
import shading { Vec2, vec2 }
import ./bloom
import ./classroom { Classroom }
import ./petal { Spot }
import ./pupil { drag, make, run_to, tap, with_new_flower }
import ./stem
import ./world { World }

fn strand_sizes(classroom: Classroom) -> List<Int> {
  stem.strands(classroom.world.plumbing).map(strand => strand.last - strand.first + 1)
}

fn has_dotted_line(classroom: Classroom) -> Bool {
  classroom.hand.marked_seam(classroom.world) is not none
}

fn is_petal_cut_at(world: World, at: Vec2) -> Bool {
  bloom.spots_at(world.poses, [at])[0] is some(spot)
    and List
      .filled_by(110, k => Spot.numbered(spot.petal * 110 + k))
      .any(cell => petal.is_nicked(world.plumbing, cell))
}

test "the knife cuts a petal that hangs down to the tape, and not the stem behind it" {
  set_time_limit(2m)
  var classroom = Classroom()
  for _ in 0..2 { classroom.apply(:new_flower) }
  make(edit classroom, [:pick_up(:move)])
  drag(edit classroom, vec2(2, 70), vec2(-25, 66))
  run_to(edit classroom, 60)
  at = vec2(-1, 59)
  make(edit classroom, [:pick_up(:knife), :move(at)])
  expect not has_dotted_line(classroom)
  tap(edit classroom, at)
  expect is_petal_cut_at(classroom.world, at) and strand_sizes(classroom) == [6]
}

test "the knife cuts a petal's tip in front of the lamp, and leaves the lamp alone" {
  var classroom = with_new_flower()
  drag(edit classroom, vec2(53, 38), vec2(20, 32))
  lamp = copy classroom.world.air.lamp
  (from, to) = each((vec2(31, 32), vec2(31, 32)), (vec2(31, 30), vec2(31, 35)))
  drag(edit classroom, from, to)
  expect is_petal_cut_at(classroom.world, vec2(31, 32))
  expect lamp.is_on and classroom.world.air.lamp == lamp
  tap(edit classroom, vec2(39, 32))
  expect not classroom.world.air.lamp.is_on
}

test "a strand in front of the lamp can be slit or taken there" {
  var classroom = Classroom()
  drag(edit classroom, vec2(53, 38), vec2(14, 68))
  lamp = copy classroom.world.air.lamp
  var cutting = copy classroom
  make(edit cutting, [:pick_up(:knife), :press(vec2(11, 70)), :release])
  expect strand_sizes(cutting) == [2, 2, 1, 1] and cutting.world.air.lamp == lamp
  drag(edit classroom, vec2(11, 70), vec2(32, 85))
  expect classroom.world.tips[5].rest == :in_jar(5) and classroom.world.air.lamp == lamp
}

test "where two jars overlap, the one in front gets the drop, or is taken" {
  var classroom = Classroom()
  make(edit classroom, [:press(vec2(19, 90)), :move(vec2(-19, 90))])
  run_to(edit classroom, 3)
  classroom.apply(:go_to(2))
  var dripping = copy classroom
  make(edit dripping, [:pick_up(:yellow), :press(vec2(-19, each(90, 72))), :release])
  expect dripping.world.plumbing.jars.map(jar => jar.yellow > 0)
    == [false, false, true, false, true, true]
  drag(edit classroom, vec2(-19, 90), vec2(32, 90))
  expect classroom.world.jars[4].place == 5
}
