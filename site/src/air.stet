// The fan and the lamp, and how much faster they dry each part of the bloom.
import math { tau }
import shading { Camera2d, Vec2, clamp, exp, mix, smoothstep, sqrt, vec2 }
import ./bloom
import ./curves { Curve }
import ./plumbing { Millionths }
import ./room

pub type Kind = fan | lamp

pub const head_radius: F32 = 7.5
pub const spot_radius: F32 = 11

// A head stays this far from the middle of the bloom. Until the lamp is aimed, its light lands as
// far in front of it, so pulling it back draws its spot out toward the rim.
const throw: F32 = 38

// Each is a head on a bendy neck. It faces the middle of the bloom unless it has a `target`, which
// only the lamp is ever given. `power` follows the switch smoothly, from 0 to 1.
pub data Appliance { head: Vec2, target: Vec2? = none, is_on: Bool = false, power: F32 = 0 }

pub fn Appliance.aim(self) -> Vec2 { ((@target else bloom.center) - @head).normalize_or_zero() }

pub fn Appliance.follow_switch(edit self) {
  @power = mix(@power, if @is_on { 1 } else { 0 }, 0.06)
}

// Moves the head as near to a place as it can get, while it stays in view and clear of the bloom.
pub fn Appliance.move_to(edit self, wanted: Vec2, view: Camera2d) {
  offset = wanted - bloom.center
  pushed = bloom.center + (offset.normalize() else vec2(1, 0)) * max(offset.length(), throw)
  (top, side) = (view.top_left.y + head_radius, view.size.x / 2 - head_radius)
  var at = vec2(pushed.x, clamp(pushed.y, top, 68)) - bloom.center
  at.x = clamp(beyond_throw(at.x, at.y), -side, side)
  at.y = beyond_throw(at.y, at.x)
  @head = bloom.center + at
}

// Lengthens one coordinate, if the point needs that to be a whole throw from the bloom.
fn beyond_throw(coordinate: F32, other: F32) -> F32 {
  max(coordinate.abs(), sqrt(max(throw * throw - other * other, 0))).copysign(coordinate)
}

// `spin` is the angle that the fan's blades have turned to.
pub data Air {
  fan: Appliance = Appliance { head: vec2(-53, 48) },
  lamp: Appliance = Appliance { head: vec2(53, 38) },
  spin: F32 = 0,
}

pub fn Air.appliance(self, kind: Kind) -> edit Appliance {
  if kind == :fan { @fan } else { @lamp }
}

// The bendy neck runs from its foot on the table to the back of the head.
pub fn Air.neck(self, kind: Kind, shown: Camera2d) -> Curve {
  appliance = @appliance(kind)
  foot = vec2(min(62, shown.size.x / 2 - 4) * (if kind == :fan { -1 } else { 1 }), 90.5)
  back = appliance.head - appliance.aim() * 7
  Curve {
    start: foot,
    leaving: foot - vec2(0, 26),
    arriving: back - appliance.aim() * 13,
    end: back,
  }
}

pub fn Air.switch(edit self, kind: Kind) { @appliance(kind).is_on = not @appliance(kind).is_on }

pub fn Air.switched_on(self) -> List<Kind> { Kind.all.filter(kind => @appliance(kind).is_on) }

pub fn Air.step(edit self) {
  for kind in Kind.all { @appliance(kind).follow_switch() }
  @spin = (@spin + @fan.power * 0.42).floor_mod(tau)
}

// The middle of the lamp's light, for both the picture and the drying.
pub fn Air.spot(self) -> Vec2 { @lamp.target else (@lamp.head + @lamp.aim() * throw) }

// The lamp's warmth at a place, from 0 to 1.
pub fn Air.heat_at(self, at: Vec2) -> F32 {
  @lamp.power * smoothstep(spot_radius * 1.3, spot_radius * 0.4, (at - @spot()).length())
}

// The strength of the draft at a place, from 0 to 1. It widens and weakens with distance.
pub fn Air.wind_at(self, at: Vec2) -> F32 {
  ahead = max((at - @fan.head).dot(@fan.aim()), 0)
  aside = (at - @fan.head).cross(@fan.aim()) / (6 + ahead * 0.36)
  @fan.power * exp(-aside * aside) * smoothstep(0, 4, ahead) * smoothstep(85, 15, ahead)
}

// A draft speeds up whatever a cell loses anyway, so it works most on the rims. Warmth also dries
// the middle of a petal, and so leaves a blush of dye where the lamp shines.
pub fn Air.drying_at(self, at: Vec2, openness: Int) -> Millionths {
  (F32(openness) * (1 + @wind_at(at) * 2.2) + @heat_at(at) * 7000).to_int_clamped(0, 1_000_000)
}

test "a head stays in view and off the bloom, wherever it's dragged" (x: i8, y: i8) {
  shown = room.view_for(each(0.45, 1.0, 1.5, 2.4))
  var lamp = Air {}.lamp
  lamp.move_to(vec2(F32(x), F32(y)), shown)
  expect (lamp.head - bloom.center).length() > 37.9
  expect lamp.head.x.abs() < shown.size.x / 2 - 7 and shown.top_left.y + 7 < lamp.head.y < 69
}
