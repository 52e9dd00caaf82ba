// Trying another flower in the same jars.
import shading { Vec2, vec2 }
import ./advice { advice_for }
import ./classroom { Classroom, Input }
import ./clock { Reading }
import ./dropper
import ./experiments { Experiment }
import ./jars { Place, capacity, drop_size }
import ./landmarks { fan_head, jar_at }
import ./pupil { drag, perform, run_seconds, run_steps, run_to, tap, totals, with_new_flower }
import ./sap { Dye, Sap }
import ./stem
import ./toolbox { Tool }
import ./world { World }

fn full_jar(reds: Int, yellows: Int, blues: Int) -> Sap {
  Sap {
    water: capacity,
    red: reds * drop_size,
    yellow: yellows * drop_size,
    blue: blues * drop_size,
  }
}

const violet = full_jar(4, 0, 4)
const red = full_jar(5, 0, 0)
const yellow = full_jar(0, 5, 0)
const clear = full_jar(0, 0, 0)
const blue = full_jar(0, 0, 5)
const green = full_jar(0, 5, 4)
const orange = full_jar(3, 4, 0)

// What's in the jar that's standing at each place, from the left.
fn row_of(classroom: Classroom) -> List<Sap> {
  world = classroom.world
  List.filled_by(6, place => {
    world.plumbing.jars[jars.standing_at(world.jars, place) else panic("no jar stands there")]
  })
}

fn is_white_and_whole(classroom: Classroom) -> Bool {
  plumbing = classroom.world.plumbing
  plumbing.cells.all(cell => cell.sap.all_dye() == 0)
    and plumbing.links.all(link => not link.is_cut)
}

fn squeeze(edit classroom: Classroom, tool: Tool, place: Place, times: Int = 1) {
  perform(edit classroom, [:pick_up(tool)])
  for _ in 0..times { tap(edit classroom, jar_at(place)) }
}

// The clear jar has been made orange and the two end jars swapped, and the flower is slit and cut.
fn set_up() -> Classroom {
  var classroom = with_new_flower()
  squeeze(edit classroom, :red, 3, times: 3)
  squeeze(edit classroom, :yellow, 3, times: 4)
  perform(edit classroom, [:pick_up(:move)])
  drag(edit classroom, jar_at(0), jar_at(5))
  perform(edit classroom, [:pick_up(:knife)])
  drag(edit classroom, vec2(-15, 68), vec2(15, 68))
  tap(edit classroom, vec2(18, 32))
  classroom
}

test "the jars keep their order and their mixtures, for one white flower after another" {
  var classroom = set_up()
  expect classroom.world.ribbons().size == 2
  for _ in 0..3 {
    classroom.apply(:same_jars)
    expect row_of(classroom) == [green, red, yellow, orange, blue, violet]
    expect totals(classroom) == [12, 14, 13] and is_white_and_whole(classroom)
    expect classroom.is_paused and classroom.photos.is_empty()
  }

  run_to(edit classroom, 30)
  rim = classroom.world.plumbing.cells.last() else panic("it has cells")
  expect rim.sap.blue == 0 and rim.room() < rim.sap.red < rim.sap.yellow
}

test "New flower and Show me still bring the usual jars" {
  var classroom = set_up()
  classroom.apply(:same_jars)
  classroom.apply(each([Input.new_flower] + Experiment.all.map(it => Input.start(it))))
  expect row_of(classroom) == [violet, red, yellow, clear, blue, green]
  expect totals(classroom) == [9, 10, 13]
}

test "the rainbow mixes its orange in the usual clear jar, and not in the one that was kept" {
  var classroom = set_up()
  classroom.apply(:same_jars)
  classroom.apply(:start(:rainbow))
  run_to(edit classroom, 10)
  expect totals(classroom) == [12, 14, 13]
}

test "the jars are filled, the fan stops, and the clock starts again with no past" {
  set_time_limit(2m)
  var classroom = with_new_flower()
  run_to(edit classroom, 60)
  expect clock.read(classroom.world) == Reading { seconds: 60, milliliters: 26 }
  squeeze(edit classroom, :blue, 2, times: 2)
  perform(edit classroom, [:switch(:fan)])
  classroom.apply(:same_jars)
  expect row_of(classroom) == [violet, red, full_jar(0, 5, 2), clear, blue, green]
  expect totals(classroom) == [9, 10, 15] and classroom.world.air.switched_on() == []
  expect clock.read(classroom.world) == Reading { seconds: 0, milliliters: 0 }
  expect not classroom.is_paused and classroom.history.end() == 0 and classroom.hand.tool == :knife
  run_seconds(edit classroom, 30)
  expect clock.read(classroom.world) == Reading { seconds: 30, milliliters: 13 }
}

test "a clear jar that ran dry is full and clear again, and the warning is gone" {
  set_time_limit(4m)
  var classroom = with_new_flower()
  run_to(edit classroom, 240)
  expect advice_for(classroom).starts_with("A jar has run dry!")
  classroom.apply(:same_jars)
  expect row_of(classroom)[3] == clear and advice_for(classroom) == Tool.knife.hint
  expect clock.read(classroom.world).milliliters == 0
}

test "a jar gets back all that was drunk from it, even if that's more than the dropper would add" {
  set_time_limit(4m)
  var classroom = with_new_flower()
  squeeze(edit classroom, :red, 3, times: 20)
  perform(edit classroom, [:switch(:fan), :switch(:lamp)])
  classroom.apply(:switch_pause)
  while row_of(classroom)[3] != Sap {} { classroom.step() }
  squeeze(edit classroom, :water, 3)
  squeeze(edit classroom, :blue, 3, times: 2)
  classroom.apply(:same_jars)
  expect row_of(classroom)[3] == full_jar(20, 0, 2) and totals(classroom) == [29, 10, 15]
  expect is_white_and_whole(classroom) and classroom.photos.size == 1
  expect squeeze(edit classroom, :blue, 3) fails dropper.Refusal.saturated
}

test "in the past, the jars that are kept are those of the moment that's shown" {
  var classroom = with_new_flower()
  run_to(edit classroom, 10)
  run_steps(edit classroom, 30)
  squeeze(edit classroom, :red, 2)
  run_to(edit classroom, 20)
  (second, reds) = each((10, 0), (11, 1))
  classroom.apply(:go_to(second))
  classroom.apply(:same_jars)
  expect row_of(classroom)[2] == full_jar(reds, 5, 0) and totals(classroom) == [9 + reds, 10, 13]
  expect classroom.is_paused and classroom.present_steps() == 0 and classroom.history.end() == 0
}

test "a jar that's in hand is let go where it is, and the rest of its drag does nothing" {
  var classroom = with_new_flower()
  perform(edit classroom, [:pick_up(:move), :press(jar_at(1)), :move(jar_at(3))])
  run_seconds(edit classroom, each(0, 1))
  classroom.apply(:same_jars)
  expect row_of(classroom) == [violet, clear, yellow, red, blue, green]
  expect classroom.world.sources() == [1, 1, 1, 1, 1, 1]
  at_once = copy classroom.world
  perform(edit classroom, [:move(vec2(0, 30)), :move(jar_at(5)), :release])
  run_seconds(edit classroom, 1)
  expect classroom.world == at_once
}

test "so is one that was in hand at the moment that's shown" {
  var classroom = Classroom()
  perform(edit classroom, [:press(jar_at(1)), :move(jar_at(5))])
  run_to(edit classroom, 2)
  perform(edit classroom, [:move(jar_at(0)), :release])
  classroom.apply(:go_to(1))
  classroom.apply(:same_jars)
  expect row_of(classroom) == [violet, green, yellow, clear, blue, red]
}

test "an experiment ends, and the jars stay as it had mixed and sent them" {
  var classroom = Classroom()
  classroom.apply(:start(:rainbow))
  run_steps(edit classroom, 185)
  classroom.apply(:same_jars)
  expect row_of(classroom) == [violet, red, orange, yellow, green, blue]
  run_to(edit classroom, 6)
  expect totals(classroom) == [12, 14, 13] and classroom.world.sources() == [2, 2, 2, 2, 2, 2]
  expect advice_for(classroom) == Tool.knife.hint
}

type Situation = running | paused | in_the_past | comparing

test "with the usual jars, it does exactly what New flower does" {
  var classroom = Classroom()
  perform(edit classroom, [:switch(:lamp), :press(vec2(0, 11)), :release])
  drag(edit classroom, fan_head, vec2(-50, 20))
  drag(edit classroom, vec2(-2, 73), vec2(-30, 65))
  run_to(edit classroom, 9)
  match each(Situation.all) {
    :running => {}
    :paused => classroom.apply(:switch_pause)
    :in_the_past => classroom.apply(:go_to(each(0, 8)))
    :comparing => {
      classroom.apply(:take_photo)
      tap(edit classroom, vec2(-47, 33))
      expect classroom.opened.size == 1
    }
  }

  var other = copy classroom
  classroom.apply(:same_jars)
  other.apply(:new_flower)
  expect classroom == other
}

type Steps = Int where 1 <= it <= 90
type Second = Int where 0 <= it <= 3

type Deed =
  | wait(Steps)
  | pause
  | go_to(Second)
  | drip(Place, Dye)
  | top_up(Place)
  | swap(Place, Place)
  | cut
  | same_jars
  | new_flower

type Deeds = List<Deed> where it.size <= 14

table dropper_of(dye: Dye) -> Tool {
  :red    => :red
  :yellow => :yellow
  :blue   => :blue
}

// The model is the class's own note of what went into the jar at each place, and each second's
// note.
test "whatever a class has done, the same jars are the ones in its notes" (deeds: Deeds) {
  set_time_limit(4m)
  usual: List<Sap> = [violet, red, yellow, clear, blue, green]
  var classroom = Classroom(), notes = copy usual, kept = List<List<Sap>>()
  for deed in deeds + [Deed.same_jars] {
    match deed {
      :wait(steps) => for _ in 0..steps {
        if not classroom.is_paused and classroom.world.steps % 60 == 0 { kept.push(notes) }
        classroom.step()
      }
      :pause => classroom.apply(:switch_pause)
      :go_to(second) => if second < kept.size {
        // It goes on from there at once.
        classroom.apply(:go_to(second))
        classroom.apply(:switch_pause)
        notes = kept[second]
        kept.truncate(second)
      }
      :drip(place, dye) => if is_at_rest(classroom) {
        squeeze(edit classroom, dropper_of(dye), place)
        notes[place].add_dye(dye, drop_size)
      }
      :top_up(place) => squeeze(edit classroom, :water, place) catch _ { continue }
      :swap(from, to) => if is_at_rest(classroom) {
        perform(edit classroom, [:pick_up(:move)])
        drag(edit classroom, jar_at(from), jar_at(to))
        notes.swap(from, to)
      }
      :cut => {
        perform(edit classroom, [:pick_up(:knife)])
        drag(edit classroom, vec2(-15, 68), vec2(15, 68))
        tap(edit classroom, vec2(18, 32))
      }
      :same_jars | :new_flower => {
        classroom.apply(if deed == :same_jars { :same_jars } else { :new_flower })
        if deed == :new_flower { notes = usual }
        kept.clear()
        expect row_of(classroom) == notes and is_white_and_whole(classroom)
        expect classroom.world.tips.all(tip => tip.rest == :in_jar(3))
      }
    }
  }
}

// The class waits for the jars to stop sliding before it reaches for one.
fn is_at_rest(classroom: Classroom) -> Bool {
  classroom.world.jars.all(jar => (jar.foot - jars.foot_of(jar.place)).length() < 0.5)
}
