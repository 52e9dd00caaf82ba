// The curves that the strands and the bendy necks follow.
import shading { Vec2, mix, vec2 }

// A cubic Bézier curve.
pub data Curve { start: Vec2, leaving: Vec2, arriving: Vec2, end: Vec2 }

pub fn Curve.point(self, t: F32) -> Vec2 {
  middle = @leaving.mix(@arriving, t)
  @start.mix(@leaving, t).mix(middle, t).mix(middle.mix(@arriving.mix(@end, t), t), t)
}

// The direction across the curve, which is to the right where the curve runs down.
pub fn Curve.sideways(self, t: F32) -> Vec2 {
  forward = (@point(t + 0.01) - @point(t - 0.01)).normalize_or_zero()
  vec2(forward.y, -forward.x)
}

// How far along the curve its nearest point to `at` is. A vein is narrower than the first search's
// steps, so a second looks between them.
pub fn Curve.nearest(self, at: Vec2) -> F32 {
  rough = @nearest_between(0, 1, at)
  @nearest_between(max(rough - 0.02, 0), min(rough + 0.02, 1), at)
}

fn Curve.nearest_between(self, low: F32, high: F32, at: Vec2) -> F32 {
  var best = low, least = (@point(low) - at).length()
  for k in 1..=60 {
    t = mix(low, high, F32(k) / 60)
    distance = (@point(t) - at).length()
    if distance < least { (best, least) = (t, distance) }
  }

  best
}

pub fn Curve.distance_to(self, at: Vec2) -> F32 { (@point(@nearest(at)) - at).length() }
