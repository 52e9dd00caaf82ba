// Pausing, and setting up while paused.
import shading { vec2 }
import ./classroom { Classroom }
import ./experiments { Experiment }
import ./jars
import ./landmarks { clear_jar, red_jar }
import ./pupil { drag, perform, run_seconds, run_steps, tap }
import ./hand { Gesture }

fn pause_for(edit classroom: Classroom, steps: Int) {
  classroom.apply(:switch_pause)
  run_steps(edit classroom, steps)
  classroom.apply(:switch_pause)
}

test "strands that are moved while paused settle in their jars, and drink nothing" {
  var classroom = Classroom()
  classroom.apply(:switch_pause)
  classroom.apply(:new_flower)
  cells = copy classroom.world.plumbing.cells
  drag(edit classroom, vec2(-15, 68), vec2(15, 68))
  run_seconds(edit classroom, 1)
  perform(edit classroom, [:pick_up(:move)])
  drag(edit classroom, classroom.world.ribbons()[0].curve.point(0.4), vec2(-19, 85))
  run_seconds(edit classroom, 10)
  expect classroom.world.sources() == [1, 1, 1, 4, 4, 4]
  expect classroom.world.steps == 0 and classroom.world.plumbing.cells == cells
}

test "jars, strands, drops and switches come to rest while paused, just as they do when it's not" {
  var running = Classroom(), paused = Classroom()
  paused.apply(:switch_pause)
  turns: List<List<Gesture>> = [
    [:press(red_jar), :move(vec2(0, 90))],
    [:move(vec2(21, 90)), :release, :switch(:fan), :switch(:lamp)],
    [:pick_up(:red), :press(clear_jar), :release],
  ]

  for gestures in turns {
    perform(edit running, gestures)
    perform(edit paused, gestures)
    run_seconds(edit running, 1)
    run_seconds(edit paused, 1)
    (world, expected) = (paused.world, running.world)
    expect world.jars.map(jar => jar.foot) == expected.jars.map(jar => jar.foot)
    expect world.tips == expected.tips
    expect (world.air.fan, world.air.lamp) == (expected.air.fan, expected.air.lamp)
  }

  expect paused.world.jars[3].splash == running.world.jars[3].splash
  expect paused.world.sources() == [4, 4, 2, 2, 1, 1]
}

test "pausing at every step of an experiment's first seconds changes nothing that follows" {
  set_time_limit(2m)
  var steady = Classroom()
  steady.apply(:start(each(Experiment.all)))
  var halting = copy steady
  for _ in 0..330 {
    pause_for(edit halting, 3)
    halting.step()
    steady.step()
  }

  expect halting.world == steady.world
}

test "a jar that was let go just before the pause waits, as does one that's held still" {
  var classroom = Classroom()
  perform(edit classroom, [:switch(:fan), :press(red_jar), :move(vec2(21, 90))])
  run_steps(edit classroom, 3)
  if each(true, false) { perform(edit classroom, [:release]) }
  before = copy classroom.world
  pause_for(edit classroom, 60)
  expect classroom.world == before
}

test "an experiment's sliding jars wait, while a drop falls into one and the fan starts" {
  var classroom = Classroom()
  classroom.apply(:start(:rainbow))
  run_steps(edit classroom, 185)
  classroom.apply(:switch_pause)
  before = copy classroom.world
  perform(edit classroom, [:switch(:fan), :pick_up(:blue)])
  tap(edit classroom, before.jars[5].foot - vec2(0, 5))
  run_seconds(edit classroom, 2)
  expect classroom.world.jars.any(jar => 1.9 < jar.splash.age < 2.1)
  expect classroom.world.air.fan.power > 0.99
  expect classroom.world.jars.map(jar => jar.foot) == before.jars.map(jar => jar.foot)
  expect classroom.world.tips == before.tips and before.jars[5].foot != jars.foot_of(4)
}

test "what was moved in one pause waits in the next" {
  var classroom = Classroom()
  classroom.apply(:switch_pause)
  drag(edit classroom, red_jar, vec2(21, 90))
  classroom.apply(:switch_pause)
  classroom.step()
  before = copy classroom.world
  pause_for(edit classroom, 60)
  expect classroom.world == before
}
