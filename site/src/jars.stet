// The row of jars on the table. What's in each one is kept in the plumbing, under the same number.
import shading { Vec2, abs, vec2 }
import ./plumbing { Plumbing }
import ./room
import ./sap { Sap }

pub const count = 6
pub const half_width: F32 = 5.3
pub const height: F32 = 16
pub const mouth_y = room.standing_y - height
const spacing: F32 = 12.8

// The water in a full jar, and the dye in one drop.
pub const capacity = 5_000_000_000
pub const drop_size = 1_000_000_000

// The places in the row, from left to right.
pub type Place = Int where 0 <= it < count

// What each jar holds at first, in drops, in the order that they first stand.
pub table Mix | reds: Int | yellows: Int | blues: Int {
  violet      | 3         | 0            | 3
  red         | 5         | 0            | 0
  yellow      | 0         | 5            | 0
  clear       | 0         | 0            | 0
  blue        | 0         | 0            | 5
  green       | 0         | 3            | 3
}

// `foot` is the middle of the jar's base.
pub data Jar { place: Place, foot: Vec2 }

pub fn foot_of(place: Place) -> Vec2 {
  vec2((F32(place) - F32(count - 1) / 2) * spacing, room.standing_y)
}

// Fills the plumbing's jars, and stands them in a row.
pub fn set_out(edit plumbing: Plumbing) -> List<Jar> {
  for number, mix in Mix.all {
    (red, yellow, blue) = (mix.reds * drop_size, mix.yellows * drop_size, mix.blues * drop_size)
    plumbing.pour(number, Sap { water: capacity, red, yellow, blue })
  }

  List.filled_by(count, place => Jar { place, foot: foot_of(place) })
}

// The number of the jar that's standing at a place, if there is one.
pub fn standing_at(jars: [Jar], place: Place) -> Size? {
  jars.find_where(jar => jar.place == place and abs(jar.foot.x - foot_of(place).x) < 0.6)
}

// How far above the jar's foot the surface of its water is.
pub fn water_level(sap: Sap) -> F32 { 1.2 + 10.3 * F32(sap.water) / F32(capacity) }
