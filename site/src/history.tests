// Going back in time.
import shading { Vec2, vec2 }
import ./advice { advice_for }
import ./classroom { Classroom, Input }
import ./clock { Reading }
import ./experiments { Experiment }
import ./hand { Gesture }
import ./landmarks {
  blue_jar, clear_jar, fan_head, green_jar, lamp_head, newest_photo, red_jar, violet_jar,
}
import ./pupil { drag, perform, run_seconds, run_steps, run_to, tap, total_of, with_new_flower }
import ./jars
import ./toolbox { Tool }

// The slider's two ends, in seconds.
fn reach(classroom: Classroom) -> (Int, Int) { (classroom.history.first, classroom.history.end()) }

fn is_whole(classroom: Classroom) -> Bool {
  classroom.world.plumbing.links == World.opening().plumbing.links
}

test "the same minute takes 26 ml in still air, and 37 with the fan" {
  set_time_limit(2m)
  var classroom = with_new_flower()
  run_to(edit classroom, 62)
  classroom.apply(:go_to(30))
  expect clock.read(classroom.world) == Reading { seconds: 30, milliliters: 13 }
  classroom.apply(:go_to(60))
  expect clock.read(classroom.world) == Reading { seconds: 60, milliliters: 26 }

  classroom.apply(:go_to(0))
  perform(edit classroom, [:switch(:fan)])
  run_seconds(edit classroom, each(0, 2))
  run_to(edit classroom, 62)
  classroom.apply(:go_to(60))
  expect clock.read(classroom.world) == Reading { seconds: 60, milliliters: 37 }
}

test "a second is kept with the setting up that was done while paused there" {
  var classroom = with_new_flower()
  drag(edit classroom, vec2(-15, 68), vec2(15, 68))
  run_seconds(edit classroom, 1)
  perform(edit classroom, [:pick_up(:move)])
  drag(edit classroom, classroom.world.ribbons()[0].curve.point(0.4), vec2(-19, 85))
  run_seconds(edit classroom, 10)
  set_up = copy classroom.world
  run_to(edit classroom, 20)
  classroom.apply(:go_to(0))
  expect classroom.world == set_up and classroom.world.sources() == [1, 1, 1, 4, 4, 4]
  expect classroom.world.plumbing.cells.all(cell => cell.sap.all_dye() == 0)
}

test "going back to 0:00 can't undo a drop that was added while paused there" {
  var classroom = with_new_flower()
  perform(edit classroom, [:pick_up(:blue)])
  tap(edit classroom, clear_jar)
  run_to(edit classroom, 3)
  tap(edit classroom, clear_jar)
  run_to(edit classroom, 6)
  expect total_of(classroom, :blue) == 15
  classroom.apply(:go_to(0))
  expect total_of(classroom, :blue) == 14
}

test "going back undoes a cut and a drop, and only a change forgets them" {
  set_time_limit(2m)
  var classroom = Classroom()
  run_steps(edit classroom, 630)
  perform(edit classroom, [:pick_up(:knife), :press(vec2(18, 32)), :release, :pick_up(:red)])
  tap(edit classroom, red_jar)
  run_to(edit classroom, 20)
  classroom.apply(:go_to(10))
  expect is_whole(classroom) and total_of(classroom, :red) == 9
  classroom.apply(:go_to(11))
  expect not is_whole(classroom) and total_of(classroom, :red) == 10

  classroom.apply(:go_to(10))
  perform(edit classroom, [:pick_up(:lens), :press(vec2(18, 32)), :move(vec2(0, 20)), :release])
  classroom.resize(0.56)
  perform(edit classroom, [:pick_up(:water)])
  expect tap(edit classroom, violet_jar) fails _
  perform(edit classroom, [:pick_up(:knife)])
  drag(edit classroom, vec2(-38, 2), vec2(-30, 2))
  perform(edit classroom, [:pick_up(:move), :press(red_jar), :release, :pick_up(:blue)])
  run_seconds(edit classroom, 1)
  expect reach(classroom) == (0, 20) and advice_for(classroom).starts_with("Paused in the past.")

  tap(edit classroom, blue_jar)
  expect reach(classroom) == (0, 10) and total_of(classroom, :blue) == 14 and classroom.is_paused
  run_to(edit classroom, 20)
  expect is_whole(classroom) and total_of(classroom, :red) == 9
}

test "each kind of change makes that moment the present" {
  var classroom = Classroom()
  perform(edit classroom, [:switch(:lamp)])
  run_to(edit classroom, 2)
  classroom.apply(:go_to(1))
  (tool, from, to) = each(
    (Tool.move, red_jar, vec2(-15, 90)),
    (Tool.move, vec2(-2, 73), vec2(-30, 65)),
    (Tool.move, vec2(0, 11), vec2(0, 11)),
    (Tool.lens, fan_head, fan_head),
    (Tool.lens, lamp_head, vec2(50, 20)),
    (Tool.knife, vec2(18, 32), vec2(18, 32)),
    (Tool.knife, vec2(10, 71), vec2(10, 71)),
    (Tool.water, red_jar, red_jar),
  )

  perform(edit classroom, [:pick_up(tool)])
  drag(edit classroom, from, to)
  changed = copy classroom.world
  expect reach(classroom) == (0, 1)
  classroom.apply(:go_to(0))
  classroom.apply(:go_to(2))
  expect classroom.world == changed
}

test "an experiment's moves are made again, once each" {
  set_time_limit(2m)
  var classroom = Classroom()
  classroom.apply(:start(:stripes))
  run_to(edit classroom, 40)
  first_time = copy classroom.world
  classroom.apply(:go_to(27))
  expect total_of(classroom, :red) == 9 and classroom.world.sources() == [4, 4, 4, 4, 4, 4]
  expect advice_for(classroom).starts_with("Let blue soak in")
  for second in [27, 28, 29] {
    classroom.apply(:go_to(second))
    run_to(edit classroom, 40)
    expect classroom.world == first_time and total_of(classroom, :red) == 12
  }
}

test "the slider reaches back two minutes by the clock, and what's forgotten stays so" {
  set_time_limit(4m)
  var classroom = with_new_flower()
  run_to(edit classroom, 240)
  expect reach(classroom) == (120, 240)
  run_steps(edit classroom, 59)
  classroom.apply(:switch_pause)
  expect reach(classroom) == (120, 241) and classroom.world.plumbing.jars[3].water == 0
  perform(edit classroom, [:pick_up(:water)])
  tap(edit classroom, clear_jar)
  expect clock.read(classroom.world) == Reading { seconds: 240, milliliters: 100 }

  classroom.apply(:go_to(119))
  expect classroom.world.steps == 120 * 60
  run_to(edit classroom, 130)
  expect reach(classroom) == (120, 130)
}

test "a jar that was in hand is let go there, when that moment becomes the present" {
  var classroom = Classroom()
  run_to(edit classroom, 4)
  perform(edit classroom, [:press(red_jar), :move(vec2(30, 90))])
  run_to(edit classroom, 7)
  perform(edit classroom, [:move(red_jar), :release])
  classroom.apply(:go_to(5))
  run_seconds(edit classroom, 1)
  expect classroom.world.jars[1].carried_to == 30
  classroom.apply(each(Input.switch_pause, :gesture(:switch(:fan))))
  run_seconds(edit classroom, 2)
  expect classroom.world.jars.map(jar => jar.place) == [0, 5, 2, 3, 4, 1]
  expect jars.standing_at(classroom.world.jars, 5) == 1 and classroom.world.sources()[0] == 5
}

test "a strand that was in hand is let go too, into a jar or into the air" {
  var classroom = Classroom()
  (held_at, source) = each<(Vec2, Size?)>((vec2(-32, 80), 0), (vec2(-30, 65), none))
  perform(edit classroom, [:press(vec2(-2, 73)), :move(held_at)])
  run_to(edit classroom, 2)
  perform(edit classroom, [:move(vec2(32, 80)), :release])
  classroom.apply(:go_to(1))
  run_to(edit classroom, 2)
  expect classroom.world.sources() == [1, 1, source, source, 4, 4]
}

type Across = Int where -36 <= it <= 36
type Down = Int where 64 <= it <= 90

test "whatever was in hand and wherever, a tap with Move on it or around it forgets nothing" (
  is_jar: Bool,
  x: Across,
  y: Down,
) {
  set_time_limit(2m)
  var classroom = Classroom()
  classroom.resize(0.76)
  for _ in 0..4 { classroom.apply(:take_photo) }
  held_at = vec2(F32(x), F32(y))
  perform(edit classroom, [:press(if is_jar { red_jar } else { vec2(-12, 70) }), :move(held_at)])
  run_to(edit classroom, 2)
  classroom.apply(:go_to(1))
  shown = copy classroom.world
  middle = if is_jar { vec2(held_at.x, 90) } else { shown.tips[0].at }
  for k in 0..25 {
    tap(edit classroom, middle + vec2(F32(k % 5 - 2), F32(k / 5 - 2)) * 2)
    classroom.apply(:close_photos)
    expect reach(classroom) == (0, 2) and classroom.world == shown
  }
}

test "moving the slider empties the hand, and the rest of its drag forgets nothing" {
  var classroom = Classroom()
  perform(edit classroom, [:press(red_jar), :move(vec2(30, 90))])
  run_to(edit classroom, 2)
  classroom.apply(:go_to(0))
  perform(edit classroom, [:move(vec2(0, 90)), :release])
  expect reach(classroom) == (0, 2)
  classroom.apply(:go_to(2))
  run_seconds(edit classroom, 2)
  expect classroom.world.steps == 120 and jars.standing_at(classroom.world.jars, 5) == 1
}

test "the fan and the lamp come back in view of today's window" {
  var classroom = Classroom()
  run_to(edit classroom, 2)
  classroom.resize(0.56)
  on_phone = copy classroom.world.air
  classroom.apply(:go_to(1))
  expect classroom.world.air == on_phone and on_phone.fan.head.x > -34
  classroom.resize(0.3)
  classroom.apply(:go_to(2))
  expect classroom.world.shown == room.view_for(0.3)
}

test "starting over forgets the past, from wherever the slider is" {
  var classroom = Classroom()
  run_to(edit classroom, 2)
  classroom.apply(:go_to(each(1, 2)))
  classroom.apply(:new_flower)
  classroom.apply(:go_to(each(0, 1, 2)))
  expect reach(classroom) == (0, 0) and classroom.world == World(2, [3; 6]) and classroom.is_paused
}

type Steps = Int where 1 <= it <= 70
type Second = Int where 0 <= it <= 6
type Look = wait(Steps) | pause | go_to(Second) | photo | open | close | zoom | refused_drop
type Looks = List<Look> where it.size <= 16

test "however a class pauses, goes back and photographs, the flower goes on to do the same" (
  experiment: Experiment,
  looks: Looks,
) {
  set_time_limit(4m)
  var classroom = Classroom()
  classroom.apply(:start(experiment))
  run_steps(edit classroom, 170)
  var steady = Classroom()
  steady.apply(:start(experiment))
  for look in looks {
    match look {
      :wait(steps) => run_steps(edit classroom, steps)
      :pause => classroom.apply(:switch_pause)
      :go_to(second) => classroom.apply(:go_to(second))
      :photo => classroom.apply(:take_photo)
      :open => perform(edit classroom, [:pick_up(:move), :press(newest_photo), :release])
      :close => classroom.apply(:close_photos)
      :zoom => perform(edit classroom, [:pick_up(:lens), :press(vec2(0, 20)), :release])
      :refused_drop => {
        perform(edit classroom, [:pick_up(:water)])

        // The green jar is full. Only the rainbow drinks from it, and moves it first.
        if classroom.world.jars[5].place != 5 { continue }
        expect tap(edit classroom, green_jar) fails _
      }
    }
  }

  run_steps(edit steady, classroom.world.steps)
  expect classroom.world == steady.world
}

type Meddle = wait(Steps) | pause | go_to(Second) | drip | cut | swap | fan
type Meddles = List<Meddle> where it.size <= 16

table gestures_for(meddle: Meddle) -> List<Gesture> {
  :drip => [:pick_up(:red), :press(violet_jar), :release]
  :cut  => [:pick_up(:knife), :press(vec2(18, 32)), :release]
  :swap => [:pick_up(:move), :press(red_jar), :move(blue_jar), :release]
  :fan  => [:switch(:fan)]
  else  => []
}

// The model keeps every second's table in a list, and the present beside it.
test "whatever is changed and when, each second comes back as the clock last left it" (
  meddles: Meddles,
) {
  set_time_limit(4m)
  var classroom = Classroom(), kept = List<World>(), present = World.opening()
  for meddle in [Meddle.wait(61)] + meddles {
    before = copy classroom.world
    match meddle {
      :wait(steps) => for _ in 0..steps {
        if not classroom.is_paused and classroom.world.steps % 60 == 0 {
          kept.push(classroom.world)
        }

        classroom.step()
      }
      :pause => classroom.apply(:switch_pause)
      :go_to(second) => {
        classroom.apply(:go_to(second))
        expect classroom.is_paused
        expect classroom.world == if second < kept.size { kept[second] } else { present }
        continue
      }
      else => perform(edit classroom, gestures_for(meddle)) catch _ { continue }
    }

    if not classroom.is_paused or classroom.world != before {
      present = classroom.world
      kept.retain(world => world.steps < present.steps)
    }

    expect reach(classroom) == (0, kept.size)
  }
}
