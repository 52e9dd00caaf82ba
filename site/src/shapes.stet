// Distances to simple shapes, which are negative inside them, and the means to paint with those.
import shading { Rgb, Rgba, Vec2, saturate }

pub fn box_distance(at: Vec2, half_size: Vec2, rounding: F32) -> F32 {
  beyond = at.abs() - half_size + rounding
  beyond.max(Vec2.zero()).length() + min(max(beyond.x, beyond.y), 0) - rounding
}

// How much of a pixel of this size a shape covers.
pub fn coverage(distance: F32, pixel: F32) -> F32 { saturate(0.5 - distance / pixel) }

// Lays a color over a premultiplied one.
pub fn paint(edit under: Rgba, color: Rgb, alpha: F32) { under = under.mix(color.opaque(), alpha) }
