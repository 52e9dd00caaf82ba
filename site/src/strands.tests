// What a slit keeps apart, in the full-size flower.
import shading { vec2 }
import ./classroom { Classroom }
import ./petal { Spot }
import ./pupil { run_seconds }
import ./sap { Sap }
import ./specimen { age_seconds, cuts_in_bloom }
import ./stem { Seam, Strand }
import ./world { World }

const left_third = Strand { first: 0, last: 1 }
const left_half = Strand { first: 0, last: 2 }
const lifted = vec2(-24, 70)

// This goes by where a cell is in the stem or the bloom, and asks the plumbing nothing.
fn vein_of(world: World, cell: Int) -> Int {
  if cell < 84 { return cell % 6 }
  spot = Spot.numbered(cell - 84)
  world.poses[spot.petal].feeder(spot.column)
}

// The red, yellow and blue in a strand's stem cells and all the petal cells that it feeds.
fn dyes_in(world: World, strand: Strand) -> (Int, Int, Int) {
  var sum = Sap {}
  for k, cell in world.plumbing.cells {
    if strand.first <= vein_of(world, k) <= strand.last { sum.mix_in(cell.sap) }
  }

  (sum.red, sum.yellow, sum.blue)
}

fn left_wilts(world: World) -> List<F32> {
  world.poses
    .filter(pose => List.filled_by(11, column => pose.feeder(column)).all(vein => vein <= 1))
    .map(pose => pose.wilt)
}

test "a strand that's lifted out at once droops uncolored, and then takes only its own dye" {
  set_time_limit(5m)
  var world = World.opening()
  world.move_strand(left_third, :in_air(lifted))
  age_seconds(edit world, 180)
  expect dyes_in(world, left_third) == (0, 0, 0)
  expect left_wilts(world) == List.filled(9, F32(1))

  world.move_strand(left_third, :in_jar(1))
  age_seconds(edit world, 30)
  (red, yellow, blue) = dyes_in(world, left_third)
  expect red > 0 and yellow == 0 and blue == 0
  expect left_wilts(world) == List.filled(9, F32(0))
}

test "the opening flower stays firm, and each strand's tissue holds only its own color" {
  set_time_limit(2m)
  var world = World.opening()
  for _ in 0..3600 {
    world.step()
    expect world.poses.all(pose => pose.wilt == 0)
  }

  held = stem.strands(world.plumbing).map(strand => dyes_in(world, strand))
  expect held.map(((red, yellow, blue)) => (red > 0, yellow > 0, blue > 0))
    == [(true, false, false), (false, true, false), (false, false, true)]
}

test "a half that's slit off and lifted out keeps exactly the dye that it had" {
  set_time_limit(2m)
  var world = World(1, [4; 6])
  age_seconds(edit world, 20)
  world.slit(2)
  world.move_strand(left_half, :in_air(lifted))
  when_slit = dyes_in(world, left_half)
  age_seconds(edit world, 60)
  expect when_slit.2 > 0 and dyes_in(world, left_half) == when_slit
}

test "the thirsty side never holds any blue" {
  set_time_limit(2m)
  var classroom = Classroom()
  classroom.apply(:start(:thirst))
  for _ in 0..60 {
    run_seconds(edit classroom, 1)
    expect dyes_in(classroom.world, left_half).2 == 0
  }
}

type Seams = List<Seam> where it.size <= 6

// The claims take the plumbing's word for which vein feeds each cell, so this doesn't.
test "slits cut every link between two strands' tissue and no other, and mark no petal" (
  seed: u8,
  seams: Seams,
) {
  var world = World(seed, [2; 6])
  for seam in seams { world.slit(seam) }
  strand_numbers = List.filled_by(
    world.plumbing.cells.size,
    cell => Set.of(seams).count(seam => seam < vein_of(world, cell)),
  )

  wrong = world.plumbing.links.filter(
    link => link.is_cut == (strand_numbers[link.a] == strand_numbers[link.b])
  )
  expect wrong.first() is none
  expect cuts_in_bloom(world).is_empty()
}

// The petals' water has settled by the end of these twelve seconds.
test "no slits make a petal droop in still air" (seed: u8, seams: Seams) {
  set_time_limit(5m)
  var world = World(seed, [3; 6])
  for seam in seams { world.slit(seam) }
  for _ in 0..720 {
    world.step()
    expect world.poses.all(pose => pose.wilt == 0)
  }
}
