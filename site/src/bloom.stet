// The shape of the bloom: where each petal grows, and how it hangs.
import math { pi, tau }
import shading { Vec2, cos, direction, fract, mix, random, sin, smoothstep, vec2 }
import ./petal { PetalNumber, Spot }
import ./stem { Vein }

pub const center = vec2(0, 32.5)

// `spread` is the angle from a petal's middle to either side.
data Ring { count: Int, length: F32, spread: F32 }

// The outermost ring comes first, since later petals are drawn over earlier ones.
const rings = [
  Ring { count: 11, length: 33, spread: 0.4 },
  Ring { count: 10, length: 27, spread: 0.42 },
  Ring { count: 8, length: 21, spread: 0.53 },
  Ring { count: 6, length: 15.5, spread: 0.68 },
  Ring { count: 4, length: 10.3, spread: 0.85 },
  Ring { count: 3, length: 5.8, spread: 1 },
]

pub const petal_count: Size = rings.sum(ring => ring.count)

// `quirk` is a random number that makes each petal's ruffles its own. `wilt` runs from 0 to 1.
// Moving air pushes the rim aside by `sway`, and sends the ruffles along by `flutter`.
pub data Pose {
  root: Vec2,
  heading: F32,
  length: F32,
  spread: F32,
  quirk: F32,
  wilt: F32 = 0,
  sway: Vec2 = Vec2.zero(),
  flutter: F32 = 0,
}

pub fn arrange(seed: Int) -> List<Pose> {
  claim result.size == petal_count

  var poses = List<Pose>()
  for depth, ring in rings {
    for k in 0..ring.count {
      dice = seed *% 1000 +% poses.size * 3
      heading = (F32(k) + random(dice) * 0.4) / F32(ring.count) * tau + F32(depth) * 2.4
      poses.push(Pose {
        root: center
          + vec2(0, 1 - min(F32(depth), 3.5) * 1.2)
          - direction(heading) * (2.5 - F32(depth) * 0.3),
        heading,
        length: ring.length * (0.95 + random(dice +% 1) * 0.1) + random(dice +% 1) * 2,
        spread: ring.spread,
        quirk: random(dice +% 2) * 100,
      })
    }
  }

  poses
}

// The stem's veins feed wedges of the bloom, clockwise from the bottom. A petal on the border
// between two wedges draws on both, and comes out streaked.
pub fn Pose.feeder(self, column: Int) -> Vein {
  angle = @heading + across_of(column) * @spread * 0.7 + sin(@quirk + F32(column) * 1.9) * 0.13
  (fract((angle - pi / 2) / tau) * F32(stem.vein_count)).to_int_clamped(0, stem.vein_count - 1)
}

// ## Places on a petal
// `across` runs from -1 to 1, and `along` from 0 at the base to 1 at the rim.

fn across_of(column: Int) -> F32 { (F32(column) + 0.5) / F32(petal.columns) * 2 - 1 }

// The rows are closer together toward the rim, which is the part that shows.
const row_crowding: F32 = 1.5

fn along_of(row: F32) -> F32 { (row / F32(petal.rows)).pow(1 / row_crowding) }

// A place on a petal, measured in columns and rows of cells.
pub fn grid_place(across: F32, along: F32) -> Vec2 {
  vec2(
    (across + 1) / 2 * F32(petal.columns),
    max(along, 0.0001).pow(row_crowding) * F32(petal.rows),
  )
}

// The angle of the wave that ruffles a petal from side to side.
pub fn Pose.ruffle(self, across: F32) -> F32 {
  across * (3.5 + @length * 0.1) + @quirk + @flutter + sin(across * 3.1 + @quirk * 3) * 1.5
}

// Where a place on the petal is in the room. A wilting petal folds up, shrinks and flops down.
pub fn Pose.point(self, across: F32, along: F32) -> Vec2 {
  looseness = along * along
  ruffle = @ruffle(across)
  frill = min(looseness * along, 1) * (1.05 + @wilt * 0.3)
  outline = 1 - 0.13 * across * across - 0.09 * min(across.powi(6), 1.5)
  reach = @length * along * outline * (1 - @wilt * 0.22 * along) + sin(ruffle) * frill
  fan = across * @spread * (1 - @wilt * 0.35)
    + cos(ruffle) * frill * 0.95 * (1 - @wilt * 0.4) / @length
  lean = sin(@quirk * 7) * 2 / @length + cos(@heading) * @wilt * 0.6
  flat = direction(@heading + fan + lean * looseness) * reach

  // The bloom is tipped back a little, so the petals that point down look shorter.
  tipped = vec2(flat.x, flat.y * mix(0.92, 0.66, smoothstep(-0.6, 0.6, flat.y / @length)))
  @root + tipped + (@sway + vec2(0, @wilt * @length * 0.3)) * looseness
}

pub fn Pose.middle_of(self, spot: Spot) -> Vec2 {
  @point(across_of(spot.column), along_of(F32(spot.row) + 0.5))
}

// A petal stirs a little even in still air. `wind` is at most 1 long.
pub fn Pose.stir(edit self, wind: Vec2, time: F32) {
  gust = sin(time * 11 + @quirk) * 0.6 + sin(time * 17.3 + @quirk * 2) * 0.4
  breath = direction(time * 0.6 + @quirk) * 0.006
  @sway = (wind * (0.045 + gust * 0.025) + breath) * @length
  @flutter = gust * wind.length() * 0.7
}

// ## What's at a place in the room

// A petal is drawn as a sheet of this many patches, each of two triangles.
pub const patches_across = 36
pub const patches_along = 8

// For each place, the cell of the uppermost petal there whose inner side is nearest to it.
pub fn spots_at(poses: [Pose], places: [Vec2]) -> List<Spot?> {
  require poses.size == petal_count

  var found: List<Spot?> = List.filled(places.size, none)
  for number, pose in reverse poses {
    // A whole sheet is slow to work out, so that's only done for the few petals that are near.
    (low, high) = pose.rough_box()
    near = List
      .filled_by(places.size, k => k)
      .filter(k => found[k] is none and places[k].max(low).min(high) == places[k])
    if near.is_empty() { continue }
    sheet = pose.corners(patches_across, patches_along)
    for k in near {
      if covers(sheet, places[k]) { found[k] = pose.nearest_spot(number, places[k]) }
    }
  }

  found
}

// The corners of a sheet of this many patches, row by row.
fn Pose.corners(self, across: u8, along: u8) -> List<Vec2> {
  claim result.size == (across + 1) * (along + 1)

  width = Int(across) + 1
  List.filled_by(
    width * (Int(along) + 1),
    k => @point(F32(k % width) / F32(across) * 2 - 1, F32(k / width) / F32(along)),
  )
}

// Opposite corners of a box around the petal, with a margin for its ruffles.
fn Pose.rough_box(self) -> (Vec2, Vec2) {
  var low = @root, high = @root
  for corner in @corners(4, 2) { (low, high) = (low.min(corner), high.max(corner)) }
  (low - 4, high + 4)
}

// A wilted petal can fold over itself, so its outline wouldn't say what it covers.
fn covers(sheet: [Vec2], at: Vec2) -> Bool {
  require sheet.size == (patches_across + 1) * (patches_along + 1)

  for row in 0..patches_along {
    for column in 0..patches_across {
      inner = row * (patches_across + 1) + column
      outer = inner + patches_across + 1
      (b, c) = (sheet[inner + 1], sheet[outer])
      if is_within(at, sheet[inner], b, c) or is_within(at, sheet[outer + 1], b, c) { return true }
    }
  }

  false
}

// A point is within a triangle if it's on the same side of all three edges.
fn is_within(at: Vec2, a: Vec2, b: Vec2, c: Vec2) -> Bool {
  (ab, bc, ca) = ((b - a).cross(at - a), (c - b).cross(at - b), (a - c).cross(at - c))
  (min(ab, min(bc, ca)) < 0) != (max(ab, max(bc, ca)) > 0)
}

fn Pose.nearest_spot(self, number: PetalNumber, at: Vec2) -> Spot? {
  List
    .filled_by(petal.cell_count, k => Spot.numbered(number * petal.cell_count + k))
    .min_by(spot => (@point(across_of(spot.column), along_of(F32(spot.row))) - at).length())
}
