// The cut ends of the stem's veins. Each has a Tip, and those of one strand are always equal.
import shading { Vec2, abs, vec2 }
import ./jars { Jar, Place }
import ./room

// A tip that's standing in a jar reaches down to here.
const dipped_y = room.standing_y - 1.3

pub data Tip { place: Place, at: Vec2 }

pub fn Tip.new(place: Place) -> Tip { Tip { place, at: vec2(jars.foot_of(place).x, dipped_y) } }

// The jar that this tip can drink from.
pub fn Tip.source(self, row: [Jar]) -> Size? { jars.standing_at(row, @place) }
