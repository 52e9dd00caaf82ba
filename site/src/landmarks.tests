// Where a test reaches for things, in the room's units. These are measured from the picture, and
// aren't worked out by the code that they test.
import shading { Vec2, vec2 }
import ./jars { Place }

// The middle of whichever jar is standing at a place.
pub fn jar_at(place: Place) -> Vec2 { vec2([F32(-32), -19, -6, 6, 19, 32][place], 90) }

// Where each of the usual jars first stands.
pub const violet_jar = jar_at(0)
pub const red_jar = jar_at(1)
pub const yellow_jar = jar_at(2)
pub const clear_jar = jar_at(3)
pub const blue_jar = jar_at(4)
pub const green_jar = jar_at(5)

// Where these are at first, in a wide window.
pub const fan_head = vec2(-53, 48)
pub const lamp_head = vec2(53, 38)
pub const newest_photo = vec2(-47, 31)
