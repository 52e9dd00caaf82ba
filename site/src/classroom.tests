import shading { vec2, vec3 }
import ./bloom_drawing
import ./colors
import ./jars { Place }
import ./ledger { Tally }
import ./petal { Spot }
import ./sap { Dye, Sap }

fn run(edit classroom: Classroom, seconds: Int) {
  for _ in 0..seconds * 60 { classroom.step() }
}

fn after(experiment: Experiment, seconds: Int) -> Classroom {
  var classroom = Classroom()
  classroom.apply(:start(experiment))
  run(edit classroom, seconds)
  classroom
}

// What's in this cell of every petal, all together.
fn sap_at(classroom: Classroom, column: Int, row: Int) -> Sap {
  var sum = Sap {}
  for number in 0..classroom.world.poses.size {
    sum.mix_in(classroom.world.plumbing.cells[Spot { petal: number, column, row }.cell()].sap)
  }

  sum
}

test "the rainbow stands each vein in its own jar" {
  expect after(:rainbow, 7).world.sources() == [0, 1, 3, 2, 5, 4]
}

test "the rainbow ends with a wedge of each color, from violet round to blue" {
  set_time_limit(2m)
  world = after(:rainbow, 29).world
  var wedges = List.filled(6, Sap {})
  for k in 0..42 * 110 {
    spot = Spot.numbered(k)
    wedges[world.poses[spot.petal].feeder(spot.column)].mix_in(
      world.plumbing.cells[spot.cell()].sap
    )
  }

  // The dyes that make up at least three tenths of each wedge.
  expect wedges.map(sap => Dye.all.filter(dye => sap.amount_of(dye) * 10 >= sap.all_dye() * 3))
    == [[:red, :blue], [:red], [:red, :yellow], [:yellow], [:yellow, :blue], [:blue]]
}

test "painted edges end with nearly all of the dye in the rims" {
  set_time_limit(2m)
  classroom = after(:edges, 38)
  expect sap_at(classroom, each(4, 5), 9).blue > sap_at(classroom, each(4, 5), 6).blue * 5
}

test "the sunset has yellow veins and red rims" {
  set_time_limit(2m)
  classroom = after(:sunset, 45)
  (vein, rim) = (sap_at(classroom, 5, 6), sap_at(classroom, 5, 9))
  expect vein.yellow > vein.red * 5 and rim.red > rim.yellow * 2
}

test "candy stripes are red veins with blue between" {
  set_time_limit(2m)
  classroom = after(:stripes, 42)
  (vein, between) = (sap_at(classroom, 5, 6), sap_at(classroom, 4, 6))
  expect vein.red > vein.blue * 2 and between.blue > between.red * 2
}

test "the thirsty side droops and recovers, and then the board goes back to its hint" {
  set_time_limit(2m)
  var classroom = after(:thirst, 37)
  expect 14 <= classroom.world.poses.count(pose => pose.wilt > 0.5) <= 24
  expect classroom.advice() == "Lift one half out. Which petals will droop?"
  run(edit classroom, 20)
  expect classroom.world.poses.all(pose => pose.wilt == 0)
  expect classroom.advice().starts_with("Drag a jar")
}

test "the board says so when a strand has drunk its jar dry" {
  set_time_limit(2m)
  var classroom = Classroom { world: World(1, [1; 6]) }
  while classroom.world.plumbing.jars[1].water > 0 { classroom.step() }
  expect classroom.advice().starts_with("A jar has run dry!")
  expect ledger.tally(classroom.world, :red)
    == Tally { dye: :red, in_jars: 400, in_flower: 500, added: 900 }
}

test "the board keeps photographs of the last four flowers that had any color" {
  set_time_limit(2m)
  var classroom = Classroom(), counts = List<Int>()
  for seconds in [0, 9, 9, 0, 9, 9, 9] {
    run(edit classroom, seconds)
    classroom.apply(:start(:sunset))
    counts.push(classroom.photos.size)
  }

  expect counts == [0, 1, 2, 2, 3, 4, 4]
}

test "the board warns of a strand that's left in the air" {
  var classroom = Classroom()
  classroom.world.move_strand(stem.Strand { first: 0, last: 1 }, :in_air(vec2(-20, 68)))
  expect classroom.advice().starts_with("A strand can't drink in the air.")
}

// A flower that drinks at this place for some steps, and then has clear water for some more.
fn after_a_sip(place: Place, sip: Int, rinse: Int) -> Classroom {
  var classroom = Classroom { world: World(1, [place; 6]) }
  for _ in 0..sip { classroom.step() }
  classroom.world.move_strand(stem.Strand { first: 0, last: 5 }, :in_jar(3))
  for _ in 0..rinse { classroom.step() }
  classroom
}

test "a flower with pale pink edges gets its photograph" {
  var classroom = after_a_sip(1, 12, 1800)
  expect sap_at(classroom, 5, 9).red > 42 * 20_000
  classroom.apply(:new_flower)
  expect classroom.photos.size == 1
}

// Whether the picture dims any cell's red, green or blue by a tenth or more.
fn shows_color(world: World) -> Bool {
  bloom_drawing.dye_pixels(world.plumbing).any(pixel => {
    tint =
      colors.tint(vec3(F32(pixel & 255), F32((pixel >> 8) & 255), F32((pixel >> 16) & 255)) / 255)
    min(tint.r, min(tint.g, tint.b)) <= 0.9
  })
}

type Sip = Int where 0 <= it <= 20
type Rinse = Int where 0 <= it <= 400

test "any flower that shows color is photographed, however the next one is started" (
  place: Place,
  sip: Sip,
  rinse: Rinse,
  next: Experiment?,
  keeps_jars: Bool,
) {
  set_time_limit(2m)
  var classroom = after_a_sip(place, sip, rinse)
  (is_colored, photo) = (shows_color(classroom.world), Photo.of(classroom.world))
  plain = if keeps_jars { Input.same_jars } else { :new_flower }
  classroom.apply(if next is some(experiment) { :start(experiment) } else { plain })
  if is_colored { expect classroom.photos == [photo] }
}
