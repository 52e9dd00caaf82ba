// The patterns that the experiments promise.
import ./advice { advice_for }
import ./classroom { Classroom }
import ./landmarks { red_jar }
import ./petal { Spot }
import ./pupil { drag, perform, run_seconds, tap, total_of }
import ./sap { Sap }
import ./specimen { sap_at }

fn after(experiment: Experiment, seconds: Int) -> Classroom {
  var classroom = Classroom()
  classroom.apply(:start(experiment))
  run_seconds(edit classroom, seconds)
  classroom
}

test "the rainbow stands each vein in its own jar" {
  expect after(:rainbow, 7).world.sources() == [0, 1, 3, 2, 5, 4]
}

test "the rainbow ends with a wedge of each color, from violet round to blue" {
  set_time_limit(2m)
  world = after(:rainbow, 29).world
  var wedges = List.filled(6, Sap {})
  for k in 0..42 * 110 {
    spot = Spot.numbered(k)
    wedges[world.poses[spot.petal].feeder(spot.column)].mix_in(
      world.plumbing.cells[spot.cell()].sap
    )
  }

  // The dyes that make up at least three tenths of each wedge.
  expect wedges.map(sap => Dye.all.filter(dye => sap.amount_of(dye) * 10 >= sap.all_dye() * 3))
    == [[:red, :blue], [:red], [:red, :yellow], [:yellow], [:yellow, :blue], [:blue]]
}

test "painted edges end with nearly all of the dye in the rims" {
  set_time_limit(2m)
  classroom = after(:edges, 38)
  expect sap_at(classroom.world, each(4, 5), 9).blue
    > sap_at(classroom.world, each(4, 5), 6).blue * 5
}

test "the sunset has yellow veins and red rims" {
  set_time_limit(2m)
  classroom = after(:sunset, 45)
  (vein, rim) = (sap_at(classroom.world, 5, 6), sap_at(classroom.world, 5, 9))
  expect vein.yellow > vein.red * 5 and rim.red > rim.yellow * 2
}

test "candy stripes are red veins with blue between" {
  set_time_limit(2m)
  classroom = after(:stripes, 42)
  (vein, between) = (sap_at(classroom.world, 5, 6), sap_at(classroom.world, 4, 6))
  expect vein.red > vein.blue * 2 and between.blue > between.red * 2
}

test "the thirsty side droops and recovers, and then the board goes back to its hint" {
  set_time_limit(2m)
  var classroom = after(:thirst, 37)
  expect 14 <= classroom.world.poses.count(pose => pose.wilt > 0.5) <= 24
  expect advice_for(classroom) == "Lift one half out. Which petals will droop?"
  run_seconds(edit classroom, 20)
  expect classroom.world.poses.all(pose => pose.wilt == 0)
  expect advice_for(classroom).starts_with("Drag a jar")
}

test "an experiment adds only the drops that a jar has room for, and gives no notice of the rest" {
  set_time_limit(2m)
  (added, total) = each((0, 12), (14, 24))
  var classroom = after(:stripes, 5)
  perform(edit classroom, [:pick_up(:red)])
  for _ in 0..added { tap(edit classroom, red_jar) }
  expect run_seconds(edit classroom, 25) succeeds
  expect total_of(classroom, :red) == total
}

test "a strand that the rainbow slits off while it's held stays in the air until it's dragged in" {
  var classroom = after(:rainbow, 3)
  perform(edit classroom, [:press(vec2(2, 70)), :move(vec2(6, 76))])
  run_seconds(edit classroom, 3)
  perform(edit classroom, [:release])
  run_seconds(edit classroom, 4)
  expect classroom.world.sources() == [0, 1, 3, none, 5, 4]
  tap(edit classroom, vec2(6, 75))
  run_seconds(edit classroom, 2)
  expect classroom.world.sources() == [0, 1, 3, none, 5, 4]
  drag(edit classroom, vec2(6, 75), vec2(6, 85))
  run_seconds(edit classroom, 2)
  expect classroom.world.sources() == [0, 1, 3, 2, 5, 4]
}
