// Aiming the lamp.
import shading { Vec2, vec2 }
import ./air { Air, Kind }
import ./bloom
import ./classroom { Classroom, Input }
import ./landmarks { fan_head, red_jar }
import ./petal { Spot }
import ./pupil { drag, perform, run_seconds, run_steps, tap }
import ./toolbox { Tool }

const wide: F32 = 1.6
const phone: F32 = 0.56
const top_petal = vec2(0, 11)
const bottom_petal = vec2(-4, 49)

fn with_lamp_on(aspect: F32) -> Classroom {
  var classroom = Classroom()
  classroom.resize(aspect)
  perform(edit classroom, [:switch(:lamp)])
  classroom
}

fn faces(air: Air, at: Vec2) -> Bool {
  (air.lamp.head + air.lamp.aim() * (at - air.lamp.head).length() - at).length() < 0.01
}

test "a tap just inside any petal's rim gives that place the lamp's full warmth" {
  set_time_limit(2m)
  var classroom = with_lamp_on(each(wide, phone))
  run_seconds(edit classroom, 2)
  at_first = copy classroom.world.air
  for number in 0..42 {
    rim = Spot { petal: number, column: 5, row: 9 }
    at = classroom.world.poses[number].middle_of(rim)
    tap(edit classroom, at)

    // Each petal has its air measured once in 42 steps. A rim loses 6500 in still air.
    run_steps(edit classroom, 42)
    air = classroom.world.air
    expect air.spot() == at and faces(air, at) and air.heat_at(at) > 0.99
    expect 13_400 < classroom.world.drying[rim.cell()] <= 13_500
    expect air.lamp.head == at_first.lamp.head and air.fan == at_first.fan
  }
}

test "the spot has the same size and warmth wherever it's aimed, and warms nowhere else" {
  var classroom = with_lamp_on(wide)
  run_seconds(edit classroom, 2)
  unaimed = copy classroom.world.air
  tap(edit classroom, top_petal)
  offset = vec2(F32(each(-20..=20)), F32(each(-9, 0, 4)))
  warmth = classroom.world.air.heat_at(top_petal + offset)
  expect (warmth - unaimed.heat_at(unaimed.spot() + offset)).abs() < 0.001
  expect classroom.world.air.heat_at(unaimed.spot()) == 0
}

test "a drag carries the spot, and leaves it where it last was on the bloom" {
  var classroom = with_lamp_on(wide)
  perform(edit classroom, [:press(top_petal), :move(vec2(-20, 30)), :move(vec2(-60, 10))])
  expect classroom.world.air.spot() == vec2(-20, 30)
  perform(edit classroom, [:move(bottom_petal), :move(red_jar), :release, :move(top_petal)])
  expect classroom.world.air.spot() == bottom_petal
}

test "the spot stays through switching and resizing, until the lamp's own head is dragged" {
  var classroom = with_lamp_on(wide)
  tap(edit classroom, top_petal)
  tap(edit classroom, classroom.world.air.lamp.head)
  expect not classroom.world.air.lamp.is_on
  tap(edit classroom, bottom_petal)
  perform(edit classroom, [:switch(:lamp), :press(fan_head), :move(vec2(-50, 30)), :release])
  for aspect in [wide, phone, wide] {
    classroom.resize(aspect)
    expect classroom.world.air.spot() == top_petal and faces(classroom.world.air, top_petal)
  }

  drag(edit classroom, classroom.world.air.lamp.head, vec2(50, 32.5))
  expect faces(classroom.world.air, bloom.center)
  expect (classroom.world.air.spot() - vec2(12, 32.5)).length() < 0.01
}

test "switching the lamp off during a drag leaves the spot where it was" {
  var classroom = with_lamp_on(wide)
  perform(edit classroom, [:press(top_petal), :switch(:lamp), :move(bottom_petal), :release])
  expect classroom.world.air.spot() == top_petal
}

test "starting over forgets the aim" {
  var classroom = with_lamp_on(wide)
  tap(edit classroom, top_petal)
  classroom.apply(each(Input.new_flower, :same_jars, :start(:sunset)))
  expect classroom.world.air == Air {}
}

test "only Move aims the lamp, and only with a press on the bloom" {
  var classroom = with_lamp_on(wide)
  tool = each(Tool.all)
  from = if tool == :move { vec2(-45, 10) } else { bottom_petal }
  perform(edit classroom, [:pick_up(tool), :press(from), :move(top_petal), :release])
  expect classroom.world.air.spot() == Air {}.spot()
}

// Presses the nearest petal to a thing, which is less than 8 away and so within the thing's reach.
fn expect_petal_to_take_the_press(classroom: Classroom, thing: Vec2) {
  places = List.filled_by(16, k => thing + (bloom.center - thing).normalize_or_zero() * F32(k) / 2)
  covered = bloom.spots_at(classroom.world.poses, places).find_where(spot => spot is not none)
  at = places[covered else panic("no petal is that near")]

  var lit = copy classroom
  tap(edit lit, at)
  expect lit.world.air.spot() == at and lit.world.air.lamp.is_on
  expect lit.world.air.fan == classroom.world.air.fan

  var unlit = copy classroom
  perform(edit unlit, [:switch(:lamp)])
  before = copy unlit.world
  drag(edit unlit, at, vec2(-30, 70))
  expect unlit.world == before
}

test "a petal that's beside a head takes the press, with the lamp on or off" {
  var classroom = with_lamp_on(wide)
  kind = each(Kind.all)
  drag(edit classroom, classroom.world.air.appliance(kind).head, vec2(-30, 32.5))
  expect_petal_to_take_the_press(classroom, classroom.world.air.appliance(kind).head)
}

test "a petal that droops over the strands takes the press, with the lamp on or off" {
  set_time_limit(2m)
  var classroom = with_lamp_on(wide)
  drag(edit classroom, classroom.world.ribbons()[0].curve.point(0.4), vec2(-24, 70))
  run_seconds(edit classroom, 60)
  expect_petal_to_take_the_press(classroom, vec2(-3, 66))
}
