// The row of jars on the table. What's in each one is kept in the plumbing, under the same number.
import shading { Vec2, abs, clamp, smoothstep, sqrt, vec2 }
import ./plumbing { Plumbing }
import ./room
import ./sap { Dye, Sap }
import ./shapes { box_distance }

pub const count = 6
pub const half_width: F32 = 5.3
pub const height: F32 = 16
pub const mouth_y = room.standing_y - height
pub const spacing: F32 = 12.8

// The water in a full jar, and the dye in one drop.
pub const capacity = 5_000_000_000
pub const drop_size = 1_000_000_000

// The places in the row, from left to right.
pub type Place = Int where 0 <= it < count

// A jar keeps its number wherever it stands.
pub type JarNumber = Int where 0 <= it < count

// What each jar holds at first, in drops, in the order that they first stand.
pub table Mix | reds: Int | yellows: Int | blues: Int {
  violet      | 4         | 0            | 4
  red         | 5         | 0            | 0
  yellow      | 0         | 5            | 0
  clear       | 0         | 0            | 0
  blue        | 0         | 0            | 5
  green       | 0         | 5            | 4
}

pub fn Mix.dye(self) -> Sap {
  Sap { red: @reds * drop_size, yellow: @yellows * drop_size, blue: @blues * drop_size }
}

// How the jars are to be set out for a new flower: each one's place, and the dye that goes in it.
pub type Lineup { pub readonly places: [Place; count], pub readonly mixtures: List<Sap> }
  claim @mixtures.size == count
  claim every dye: Dye {
    total = @mixtures.sum(jar => jar.amount_of(dye))
    total <= Size.largest() and total % drop_size == 0
  }

pub fn Lineup.usual() -> Lineup {
  Lineup { places: [0, 1, 2, 3, 4, 5], mixtures: Mix.all.map(mix => mix.dye()) }
}

// These jars again, each with all the dye that it was given. One that's in hand is let go first.
pub fn Lineup.of(take row: [Jar; count], plumbing: Plumbing) -> Lineup {
  proved require plumbing.jars.size == count
  proved require every dye: Dye { plumbing.added.amount_of(dye) % drop_size == 0 }
  claim result.mixtures == plumbing.given
  claim if every jar in old row { jar.carried_to is none } {
    every number, jar in old row { result.places[number] == jar.place }
  }

  put_all_down(edit row)
  var places: [Place; count] = [0; count]
  for number, jar in row { places[number] = jar.place }
  Lineup { places, mixtures: plumbing.given }
}

// How far above a jar's foot the dropper is held.
pub const drop_height = height + 3

// The last thing that was dropped into a jar, `age` seconds ago, and what the jar held before it.
pub data Splash { dye: Dye? = none, before: Sap = Sap {}, age: F32 = 60 }

// `foot` is the middle of the jar's base. While it's carried, it keeps its place and follows
// `carried_to`. `tilt` is the slope of the water's surface.
pub data Jar {
  place: Place,
  foot: Vec2,
  carried_to: F32? = none,
  tilt: F32 = 0,
  tilt_speed: F32 = 0,
  splash: Splash = Splash {},
}

pub fn foot_of(place: Place) -> Vec2 {
  vec2((F32(place) - F32(count - 1) / 2) * spacing, room.standing_y)
}

// Fills the plumbing's jars, and stands them in a row.
pub fn set_out(edit plumbing: Plumbing, lineup: Lineup) -> [Jar; count] {
  proved require plumbing.jars == List.filled(count, Sap {})
  proved require plumbing.added.water <= capacity and plumbing.added.all_dye() == 0
  claim every dye: Dye { plumbing.added.amount_of(dye) % drop_size == 0 }
  claim lineup.is_set_out(result, plumbing)
  claim plumbing.cells == old plumbing.cells and plumbing.links == old plumbing.links

  for number, mixture in lineup.mixtures {
    invariant plumbing.added.water <= (number + 1) * capacity
    invariant every k, jar in plumbing.jars {
      jar == if k < number { Sap { ..lineup.mixtures[k], water: capacity } } else { Sap {} }
    }

    invariant every dye: Dye {
      plumbing.added.amount_of(dye) == lineup.mixtures[..number].sum(jar => jar.amount_of(dye))
    }

    plumbing.pour(number, Sap { ..mixture, water: capacity })
  }

  var row = [standing_jar(0); count]
  for number, place in lineup.places { row[number] = standing_jar(place) }
  row
}

// Each jar stands still in its place, full of water and with just its own mixture.
pub spec fn Lineup.is_set_out(self, row: [Jar; count], plumbing: Plumbing) -> Bool {
  plumbing.jars.size == count and every number in 0..count {
    identical(row[number], standing_jar(@places[number]))
      and plumbing.jars[number] == Sap { ..@mixtures[number], water: capacity }
  }
}

pub fn standing_jar(place: Place) -> Jar { Jar { place, foot: foot_of(place) } }

// The number of the jar that's standing at a place, if there is one.
pub fn standing_at(jars: [Jar; count], place: Place) -> Size? {
  jars.find_where(jar => jar.place == place and abs(jar.foot.x - foot_of(place).x) < 0.6)
}

// How far above the jar's foot the surface of its water is.
pub fn water_level(sap: Sap) -> F32 { 1.2 + 10.3 * F32(sap.water) / F32(capacity) }

// ## Their shape
// In these three, `at` is measured from the jar's foot.

// Jars are seen a little from above, so a circle is this much as high as it's wide.
const foreshortening: F32 = 0.17

pub fn radius_at(at: Vec2) -> F32 { half_width - 0.8 * smoothstep(-11.8, -14, at.y) }

// A ring around the jar bows down this far on the near side, and up as far on the other.
pub fn bow_at(at: Vec2) -> F32 {
  sqrt(max(radius_at(at).powi(2) - at.x * at.x, 0)) * foreshortening
}

pub fn outline_distance(at: Vec2) -> F32 {
  box_distance(at + vec2(0, height / 2), vec2(radius_at(at), height / 2 + bow_at(at)), 0.7)
}

// How far a place in the room is outside the jar, which is 0 wherever that's drawn.
pub fn Jar.gap_to(self, at: Vec2) -> F32 { max(outline_distance(at - @foot), 0) }

// ## Moving them

pub fn nearest_place(x: F32) -> Place {
  (x / spacing + F32(count) / 2).to_int_clamped(0, count - 1)
}

pub fn Jar.carry_to(edit self, x: F32) { @carried_to = clamp(x, -38, 38) }

pub fn put_down(edit jars: [Jar; count], number: JarNumber) {
  if jars[number].carried_to.take() is some(x) { move(edit jars, number, nearest_place(x)) }
}

pub fn put_all_down(edit jars: [Jar; count]) {
  for number in 0..count { put_down(edit jars, number) }
}

// The jar that was at this place goes to where this one came from, so no other is disturbed.
pub fn move(edit jars: [Jar; count], number: JarNumber, place: Place) {
  vacated = jars[number].place
  for edit jar in jars {
    if jar.place == place { jar.place = vacated }
  }

  jars[number].place = place
}

pub fn Splash.step(edit self) { @age += room.step_seconds }

// A jar that's carried passes in front of the row, and one that's sliding home passes behind it.
pub fn Jar.slide(edit self) {
  home = foot_of(@place)
  detour = vec2(0, -min(abs(home.x - @foot.x) * 0.2, 2.5))
  goal = if @carried_to is some(x) { vec2(x, home.y + 2.2) } else { home + detour }
  stride = (goal - @foot) * (if @carried_to is none { 0.12 } else { 0.25 })
  @foot += stride
  @tilt_speed = (@tilt_speed + (clamp(stride.x * 0.3, -0.2, 0.2) - @tilt) * 0.06) * 0.95
  @tilt += @tilt_speed
}
