// The knife, which slits the stem along its length and cuts across petals.
import shading { Vec2 }
import ./bloom
import ./jars { Place }
import ./petal { Spot }
import ./ribbons { Ribbon, tape_bottom_y }
import ./stem { Seam, Strand }
import ./world { World }

// A stroke looks for the petal under it each time that it has gone this far.
const stride: F32 = 0.5

// A strand of a single vein has no seam left to slit.
fn has_seam(ribbon: Ribbon) -> Bool { ribbon.strand.first < ribbon.strand.last }

// The seam of this strand that's nearest to a place.
pub fn nearest_seam(ribbon: Ribbon, at: Vec2) -> Seam? {
  if not has_seam(ribbon) { return none }
  along = ribbon.curve.nearest(at)
  off_center = (at - ribbon.curve.point(along)).dot(ribbon.curve.sideways(along))
  Strand { first, last } = ribbon.strand
  (F32(first + last) / 2 + off_center / ribbons.vein_width).to_int_clamped(first, last - 1)
}

// The middle seam of the first strand that a line passes over below the tape. Any odd vein is to
// its right.
pub fn seam_along(world: World, from: Vec2, to: Vec2) -> Seam? {
  (start, end) = try below_tape(from, to)
  touched = world.ribbons()
    .filter(has_seam)
    .filter_map(ribbon => ribbon.first_touch(start, end).map(distance => (distance, ribbon.strand)))
  (_, strand) = try touched.min_by(((distance, _)) => distance)
  (strand.first + strand.last - 1) / 2
}

// The two ends of the part of a line that's below the tape.
fn below_tape(from: Vec2, to: Vec2) -> (Vec2, Vec2)? {
  if max(from.y, to.y) <= tape_bottom_y { return none }
  if min(from.y, to.y) >= tape_bottom_y { return (from, to) }
  edge = from.mix(to, (tape_bottom_y - from.y) / (to.y - from.y))
  if from.y < to.y { (edge, to) } else { (from, edge) }
}

// One of the two new strands springs into the next jar, if that's free, so the slit is plain to
// see.
pub fn slit(edit world: World, seam: Seam) {
  world.slit(seam)
  :in_jar(place) = world.tips[seam].rest else return
  for (vein, beside) in [(seam + 1, place + 1), (seam, place - 1)] {
    free = Place.of(beside) else continue
    if world.tips.any(tip => tip.rest == :in_jar(free)) { continue }
    world.move_strand(stem.strand_of(world.plumbing, vein), :in_jar(free))
    return
  }
}

// Cuts the uppermost petals along a line, and returns the spot where it ended. Within one petal, a
// stroke keeps to the row where it began, so a wobbly hand still makes a single clean cut.
pub fn stroke(edit world: World, from: Vec2, to: Vec2, began: Spot?) -> Spot? {
  claim world.plumbing.is_only_cut_since(old world.plumbing)

  var latest = began
  steps = ((to - from).length() / stride).ceil().to_int_clamped(1, 500)
  path = List.filled_by(steps, k => from.mix(to, F32(k + 1) / F32(steps)))
  for found in bloom.spots_at(world.poses, path) {
    latest = found.map(spot => cut_to(edit world, spot, latest))
  }

  latest
}

// Carries a cut on to this spot's column, or begins one if the last was in another petal. The blade
// is three cells wide, so even a tap severs a vein.
fn cut_to(edit world: World, spot: Spot, earlier: Spot?) -> Spot {
  start = if earlier is some(other) and other.petal == spot.petal { other } else { spot }
  (left, right) = (min(start.column, spot.column), max(start.column, spot.column))
  for column in max(left - 1, 0)..min(right + 2, petal.columns) {
    world.nick(Spot { ..start, column })
  }

  Spot { ..start, column: spot.column }
}
