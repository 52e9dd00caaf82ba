import shading { vec2 }
import ./hand { Hand }
import ./specimen { age_seconds, cuts_in_bloom, cuts_in_petal, handle, strand_sizes }

// Draws the knife along a straight line, which the browser reports in this many moves.
fn slash(edit world: World, from: Vec2, to: Vec2, moves: Int) {
  var hand = Hand()
  handle(edit hand, :pick_up(:knife), edit world)
  handle(edit hand, :press(from), edit world)
  for k in 1..=moves {
    handle(edit hand, :move(from.mix(to, F32(k) / F32(moves))), edit world)
  }

  handle(edit hand, :release, edit world)
}

test "no dye gets past a quick stroke right across a small petal" {
  var world = World.opening()
  pose = copy world.poses[41]
  slash(edit world, pose.point(-0.95, 0.5), pose.point(0.95, 0.5), 4)
  age_seconds(edit world, 10)
  cells = petal.cells_of(world.plumbing, 41)
  beyond = cuts_in_petal(world, 41)[0].row * 11
  expect cells[..beyond].sum(cell => cell.sap.all_dye()) > 0
  expect cells[beyond..].sum(cell => cell.sap.all_dye()) == 0
}

type Offset = Int where -200 <= it <= 200
type Moves = Int where 1 <= it <= 8

// A petal that's only grazed, for less than a unit, may be missed. In its first two rows all of a
// petal's columns meet, so the knife isn't over any one of them.
test "a stroke cuts every column that it passes over, however fast it is" (
  seed: u8,
  ends: [(Offset, Offset); 2],
  moves: Moves,
) {
  var world = World.opening(seed: seed)
  [from, to] = ends.map(((x, y)) => bloom.center + vec2(F32(x), F32(y)) / 10) else panic("two")
  if (to - from).length() < 1 { return }
  slash(edit world, from, to, moves)

  count = ((to - from).length() * 10).to_int_clamped(1, 1000)
  path = bloom.spots_at(world.poses, List.filled_by(count, k => from.mix(to, F32(k) / F32(count))))
  for k in 5..count - 5 {
    spot = path[k] else continue
    if spot.row < 2 or path[k - 5..k + 6].any(near => near?.petal != spot.petal) { continue }
    expect cuts_in_petal(world, spot.petal).any(cut => cut.column == spot.column)
  }
}

test "a tap on a drooping petal cuts that one, and not the one behind it" {
  var world = World(1, [2; 6])
  world.move_strand(Strand { first: 0, last: 5 }, :in_air(vec2(0, 70)))
  age_seconds(edit world, 60)
  at = world.poses[13].point(0.6, 0.75)
  slash(edit world, at, at, 0)
  for number in 0..42 {
    expect cuts_in_petal(world, number).is_empty() == (number != 13)
  }
}

test "a stroke that starts slowly is cut from where it started" {
  var slow = World.opening(seed: 0), quick = World.opening(seed: 0)
  (from, to) = (bloom.center + vec2(1.8, 0.4), bloom.center + vec2(0.4, 1.8))
  slash(edit slow, from, to, 2)
  slash(edit quick, from, to, 1)
  expect cuts_in_bloom(slow) == cuts_in_bloom(quick)
}

test "a swipe across a new flower's stem, or down it, slits it in half" {
  (from, to) = each((vec2(-15, 68), vec2(15, 68)), (vec2(0, 56), vec2(4, 76)))
  var world = World(2, [3; 6])
  slash(edit world, from, to, each(1, 8))
  expect strand_sizes(world) == [3, 3]
  age_seconds(edit world, 1)
  expect world.sources() == [3, 3, 3, 4, 4, 4]
}

test "a swipe across every strand slits only the first that can be slit" {
  var world = World.opening()
  moves = each(1, 8, 100)
  slash(edit world, vec2(-15, 55), vec2(15, 55), moves)
  expect strand_sizes(world) == [2, 2, 2]
  slash(edit world, vec2(-38, 72), vec2(30, 72), moves)
  expect strand_sizes(world) == [1, 1, 2, 2]
  age_seconds(edit world, each(0, 1))
  slash(edit world, vec2(-38, 72), vec2(30, 72), moves)
  expect strand_sizes(world) == [1, 1, 1, 1, 2]
}

// The strands of two or more veins that are drawn at a place below the tape, which ends at 62.7.
// Each is taken to reach `margin` farther than it does.
fn wide_strands_at(world: World, at: Vec2, margin: F32) -> List<Strand> {
  if at.y + margin < 62.7 { return [] }
  world.ribbons().filter_map(ribbon => {
    veins = ribbon.strand.last - ribbon.strand.first + 1
    is_over = List
      .filled_by(301, k => ribbon.curve.point(F32(k) / 300))
      .any(middle => (middle - at).length() < F32(veins) * 0.33 + margin)
    if veins >= 2 and is_over { ribbon.strand } else { none }
  })
}

// Walks along the line. There's more than one answer only where it's too close to call.
fn first_strands_along(world: World, from: Vec2, to: Vec2) -> List<Strand?> {
  var answers = List<Strand?>()
  for k in 0..=1000 {
    at = from.mix(to, F32(k) / 1000)
    for strand in wide_strands_at(world, at, 0.1) { answers.push(strand) }
    if not wide_strands_at(world, at, -0.1).is_empty() { return answers }
  }

  answers.push(none)
  answers
}

// The world after a tap on this strand's middle seam, which has any odd vein to its right.
fn halved(take world: World, strand: Strand?) -> World {
  if strand is some(wide) {
    slit(edit world, wide.first + (wide.last - wide.first + 1) / 2 - 1)
  }

  world
}

// Few places, so that neighboring veins often make one strand.
type Crowded = Int where 1 <= it <= 3

test "any stroke that starts off the stem halves the first strand in its way, and no other" (
  places: [Crowded; 6],
  ends: [(Offset, Offset); 2],
  moves: Moves,
) {
  set_time_limit(2m)
  fresh = World(1, [places[0], places[1], places[2], places[3], places[4], places[5]])
  [from, to] = ends.map(((x, y)) => vec2(F32(x) / 5, 72 + F32(y) / 8)) else panic("two")
  if dotted_at(fresh, from) is not none { return }
  var world = copy fresh
  slash(edit world, from, to, moves)

  // A finger that slips by less than a unit has only tapped.
  is_tap = (from.mix(to, 1) - from).length() < 1
  answers: List<Strand?> = if is_tap { [none] } else { first_strands_along(fresh, from, to) }
  expect answers.any(strand => {
    expected = halved(fresh, strand)
    strand_sizes(world) == strand_sizes(expected) and world.tips == expected.tips
  })
}

test "a swipe leaves an odd vein on the right, from whichever side it comes" {
  (veins, sizes) = each((2, [1, 1]), (3, [1, 2]), (4, [2, 2]), (5, [2, 3]))
  var world = World(1, [3; 6])
  for seam in veins - 1..5 { world.slit(seam) }
  side = each(F32(-1), F32(1))
  slash(edit world, vec2(15 * side, 68), vec2(-15 * side, 68), 1)
  expect strand_sizes(world)[..2] == sizes
}

test "a swipe along the tape, or one that stops short of the stem, slits nothing" {
  (from, to) = each(
    (vec2(-15, 59), vec2(15, 59)),
    (vec2(-15, 62.5), vec2(15, 62.5)),
    (vec2(0, 56), vec2(0, 62.5)),
    (vec2(-15, 68), vec2(-2.5, 68)),
  )

  var world = World(2, [3; 6])
  slash(edit world, from, to, each(1, 8))
  expect strand_sizes(world) == [6]
}

test "one move that's far longer than the window still slits the first strand that it meets" {
  var world = World.opening()
  slash(edit world, vec2(5000, 72), vec2(-5000, 72), 1)
  expect strand_sizes(world) == [2, 2, 1, 1]
}

test "a swipe that slits the stem still cuts the petals on its way, before and after" {
  (from, to) = each((vec2(0, 40), vec2(2, 100)), (vec2(2, 100), vec2(0, 40)))
  var world = World(2, [3; 6]), unslittable = World(2, [0, 1, 2, 3, 4, 5])
  slash(edit world, from, to, 8)
  slash(edit unslittable, from, to, 8)
  expect strand_sizes(world) == [3, 3]
  cuts = cuts_in_bloom(world)
  expect not cuts.is_empty() and cuts == cuts_in_bloom(unslittable)
}

test "a stroke whose press slit a strand slits no other" {
  var world = World.opening()
  slash(edit world, world.ribbons()[0].curve.point(0.6), vec2(30, 72), each(1, 8))
  expect strand_sizes(world) == [1, 1, 2, 2]
}

test "a stroke along a petal still cuts across it" {
  var world = World.opening()
  pose = copy world.poses[41]
  slash(edit world, pose.point(0, 0.5), pose.point(0, 0.95), 4)
  cuts = cuts_in_petal(world, 41)
  expect cuts.size >= 3 and cuts.all(cut => cut.row == cuts[0].row)
  expect world.plumbing.links.count(link => link.is_cut)
    == World.opening().plumbing.links.count(link => link.is_cut) + cuts.size
}

// The seam that has the dotted line while the knife is held here.
fn dotted_at(world: World, at: Vec2) -> Seam? {
  var hand = Hand(), untouched = copy world
  handle(edit hand, :pick_up(:knife), edit untouched)
  handle(edit hand, :move(at), edit untouched)
  if hand.aim(world, 0) is some(:seam(seam)) { seam } else { none }
}

test "a second tap on the red strand slits nothing, but a stroke from there slits the yellow" {
  var world = World.opening()
  at = vec2(-4, 67)
  slash(edit world, at, at, 0)
  for seconds in [0, 2] {
    age_seconds(edit world, seconds)
    slash(edit world, at, at, 0)
    expect strand_sizes(world) == [1, 1, 2, 2] and dotted_at(world, at) is none
  }

  slash(edit world, at, vec2(1, 67), each(1, 8))
  expect strand_sizes(world) == [1, 1, 1, 1, 2]
}

test "a shaky tap on a single vein doesn't slit the strand that it slips onto" {
  var world = World(1, [1, 1, 2, 2, 1, 2])
  slash(edit world, vec2(0, 66.125), vec2(0, 67), 1)
  expect strand_sizes(world) == [2, 2, 1, 1]
}

// The strand that a person would say a place belongs to: the last one drawn there, or else the one
// whose edge is nearest, if that's within reach. There's more than one answer only where it's too
// close to call.
fn owners_of(world: World, at: Vec2) -> List<Strand?> {
  measured = world.ribbons().map(ribbon => {
    middles = List.filled_by(501, k => (ribbon.curve.point(F32(k) / 500) - at).length())
    to_middle = middles.min() else panic("no places")
    veins = ribbon.strand.last - ribbon.strand.first + 1
    (ribbon.strand, to_middle, to_middle - F32(veins) * 0.33)
  })

  var owners = List<Strand?>()
  for (strand, to_middle, to_edge) in reverse measured {
    is_outdone =
      measured.any(((_, middle, edge)) => middle < 4.4 and max(edge, 0) + 0.1 < max(to_edge, 0))
    if to_middle < 4.6 and not is_outdone { owners.push(strand) }
    if to_edge < -0.1 { return owners }
  }

  if measured.all(((_, middle, _)) => middle > 4.4) { owners.push(none) }
  owners
}

test "any tap slits the strand that it's on or nearest to, along the dotted line, and no other" (
  places: [Crowded; 6],
  across: Offset,
  depth: u8,
) {
  set_time_limit(2m)
  fresh = World(1, [places[0], places[1], places[2], places[3], places[4], places[5]])
  for k in -20..10 {
    at = vec2(F32(k) + F32(across) / 400, 63.5 + F32(depth % 29) / 2)
    var world = copy fresh
    slash(edit world, at, at, 0)
    seams: List<Seam> = [0, 1, 2, 3, 4]
    made = seams.filter(
      seam => stem.is_slit(world.plumbing, seam) and not stem.is_slit(fresh.plumbing, seam)
    )

    expect made.size <= 1 and made.first() == dotted_at(fresh, at)
    slit_strand = made.first().map(seam => stem.strand_of(fresh.plumbing, seam))
    owners = owners_of(fresh, at)
      .map(owner => if owner is some(strand) and strand.first < strand.last { owner } else { none })

    expect owners.has(slit_strand)
  }
}
