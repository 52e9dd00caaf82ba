// Where the photographs hang on the board. They're numbered from the newest.
import shading { Camera2d, Vec2, direction, sin, vec2 }
import ./photos { PhotoCount, most_kept }
import ./shapes { box_distance }

// They hang on both sides of the flower, or under its leaves if the window is too narrow for that.
pub fn place_for(number: Int, shown: Camera2d) -> Vec2 {
  require 0 <= number < most_kept

  if shown.size.x < 112 { return vec2([F32(-32), 32, -16, 16][number], 69.5) }
  [vec2(-47, 31), vec2(47, 56), vec2(-47, 69), vec2(49, 74)][number]
}

pub fn tilt_of(number: Int) -> Vec2 { direction(sin(F32(number) * 2.6 + 4) * 0.08) }

// `at` is measured from the photograph's middle, along its own edges.
pub fn paper_distance(at: Vec2) -> F32 { box_distance(at, vec2(7, 7.8), 0.2) }

// The number of the photograph whose paper covers this place, when there are `count` of them.
pub fn photo_at(count: PhotoCount, shown: Camera2d, at: Vec2) -> Size? {
  claim if result is some(number) { number < count }

  for number in 0..count {
    if paper_distance((at - place_for(number, shown)).rotate(tilt_of(number))) < 0 { return number }
  }

  none
}
