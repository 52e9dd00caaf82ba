import shading { vec2, vec3 }
import ./bloom
import ./bloom_drawing
import ./colors
import ./jars { Place }
import ./ledger { Tally }
import ./petal { Spot }
import ./pupil { run_seconds, run_steps }
import ./sap { Dye, Sap }

fn after(experiment: Experiment, seconds: Int) -> Classroom {
  var classroom = Classroom()
  classroom.apply(:start(experiment))
  run_seconds(edit classroom, seconds)
  classroom
}

// What's in this cell of every petal, all together.
fn sap_at(classroom: Classroom, column: Int, row: Int) -> Sap {
  var sum = Sap {}
  for number in 0..classroom.world.poses.size {
    sum.mix_in(classroom.world.plumbing.cells[Spot { petal: number, column, row }.cell()].sap)
  }

  sum
}

test "the rainbow stands each vein in its own jar" {
  expect after(:rainbow, 7).world.sources() == [0, 1, 3, 2, 5, 4]
}

test "the rainbow ends with a wedge of each color, from violet round to blue" {
  set_time_limit(2m)
  world = after(:rainbow, 29).world
  var wedges = List.filled(6, Sap {})
  for k in 0..42 * 110 {
    spot = Spot.numbered(k)
    wedges[world.poses[spot.petal].feeder(spot.column)].mix_in(
      world.plumbing.cells[spot.cell()].sap
    )
  }

  // The dyes that make up at least three tenths of each wedge.
  expect wedges.map(sap => Dye.all.filter(dye => sap.amount_of(dye) * 10 >= sap.all_dye() * 3))
    == [[:red, :blue], [:red], [:red, :yellow], [:yellow], [:yellow, :blue], [:blue]]
}

test "painted edges end with nearly all of the dye in the rims" {
  set_time_limit(2m)
  classroom = after(:edges, 38)
  expect sap_at(classroom, each(4, 5), 9).blue > sap_at(classroom, each(4, 5), 6).blue * 5
}

test "the sunset has yellow veins and red rims" {
  set_time_limit(2m)
  classroom = after(:sunset, 45)
  (vein, rim) = (sap_at(classroom, 5, 6), sap_at(classroom, 5, 9))
  expect vein.yellow > vein.red * 5 and rim.red > rim.yellow * 2
}

test "candy stripes are red veins with blue between" {
  set_time_limit(2m)
  classroom = after(:stripes, 42)
  (vein, between) = (sap_at(classroom, 5, 6), sap_at(classroom, 4, 6))
  expect vein.red > vein.blue * 2 and between.blue > between.red * 2
}

test "the thirsty side droops and recovers, and then the board goes back to its hint" {
  set_time_limit(2m)
  var classroom = after(:thirst, 37)
  expect 14 <= classroom.world.poses.count(pose => pose.wilt > 0.5) <= 24
  expect classroom.advice() == "Lift one half out. Which petals will droop?"
  run_seconds(edit classroom, 20)
  expect classroom.world.poses.all(pose => pose.wilt == 0)
  expect classroom.advice().starts_with("Drag a jar")
}

test "the board says so when a strand has drunk its jar dry" {
  set_time_limit(2m)
  var classroom = Classroom { world: World(1, [1; 6]) }
  while classroom.world.plumbing.jars[1].water > 0 { classroom.step() }
  expect classroom.advice().starts_with("A jar has run dry!")
  expect ledger.tally(classroom.world, :red)
    == Tally { dye: :red, in_jars: 400, in_flower: 500, added: 900 }
}

test "the board keeps photographs of the last four flowers that had any color" {
  set_time_limit(2m)
  var classroom = Classroom(), counts = List<Int>()
  for seconds in [0, 9, 9, 0, 9, 9, 9] {
    run_seconds(edit classroom, seconds)
    classroom.apply(:start(:sunset))
    counts.push(classroom.photos.size)
  }

  expect counts == [0, 1, 2, 2, 3, 4, 4]
}

test "the board warns of a strand that's left in the air" {
  var classroom = Classroom()
  classroom.world.move_strand(stem.Strand { first: 0, last: 1 }, :in_air(vec2(-20, 68)))
  expect classroom.advice().starts_with("A strand can't drink in the air.")
}

// A flower that drinks at this place for some steps, and then has clear water for some more.
fn after_a_sip(place: Place, sip: Int, rinse: Int) -> Classroom {
  var classroom = Classroom { world: World(1, [place; 6]) }
  run_steps(edit classroom, sip)
  classroom.world.move_strand(stem.Strand { first: 0, last: 5 }, :in_jar(3))
  run_steps(edit classroom, rinse)
  classroom
}

test "a flower with pale pink edges gets its photograph" {
  var classroom = after_a_sip(1, 12, 1800)
  expect sap_at(classroom, 5, 9).red > 42 * 20_000
  classroom.apply(:new_flower)
  expect classroom.photos.size == 1
}

test "a flower with one yellow wedge gets its photograph" {
  var places: [Place; 6] = [3; 6]
  places[each(0..6)] = 2
  var classroom = Classroom { world: World(1, places) }
  run_seconds(edit classroom, 8)
  classroom.apply(:new_flower)
  expect classroom.photos.size == 1
}

// How much dye dims the red, green or blue of the petal that's in view, at places all over the
// bloom.
fn dimming_in_view(world: World) -> List<F32> {
  pixels = bloom_drawing.dye_pixels(world.plumbing)
  grid = List.filled_by(1600, k => bloom.center + vec2(F32(k % 40), F32(k / 40)) * 1.7 - 33)
  bloom.spots_at(world.poses, grid).filter_map(found => {
    pixel = pixels[(try found).cell() - stem.cell_count]
    tint =
      colors.tint(vec3(F32(pixel & 255), F32((pixel >> 8) & 255), F32((pixel >> 16) & 255)) / 255)
    1 - min(tint.r, min(tint.g, tint.b))
  })
}

type Drops = Int where 0 <= it <= 20
type Sip = Int where 0 <= it <= 600

// Each vein has a sip from its own jar, and then they all stand in the fourth, which may have had
// drops. Between white and plainly colored, either answer will do.
test "however the next is started, a colored flower is photographed and a white one never is" (
  dye: Dye,
  drops: Drops,
  places: [Place; 6],
  sip: Sip,
  next: Experiment?,
  keeps_jars: Bool,
) {
  set_time_limit(2m)
  var classroom = Classroom { world: World(1, places) }
  for _ in 0..drops { classroom.world.squeeze_dropper(3, dye) }
  plain = if keeps_jars { Input.same_jars } else { :new_flower }
  for step in 0..=720 {
    if step == sip {
      classroom.world.move_strand(stem.Strand { first: 0, last: 5 }, :in_jar(3))
    }

    classroom.step()
    if step % 90 != 0 { continue }
    var after_starting = copy classroom
    after_starting.apply(if next is some(experiment) { :start(experiment) } else { plain })
    seen = dimming_in_view(classroom.world)
    if seen.count(share => share > 0.1) < seen.size / 60 { expect after_starting.photos.is_empty() }
    if seen.count(share => share > 0.5) > seen.size / 20 {
      expect after_starting.photos == [Photo.of(classroom.world)]
    }
  }
}
