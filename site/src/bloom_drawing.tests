import shading { vec3 }
import ./petal { PetalNumber }

type Percent = Int where 0 <= it <= 100

// The first row of patches is the petal's base, which can be seen through.
type Triangle = Int where patches_across * 2 <= it < patches_across * patches_along * 2

fn middle_of(pose: Pose, triangle: Triangle) -> Vec2 {
  var sum = Vec2.zero()
  for corner in 0..3 {
    place = sheet_corner(triangle * 3 + corner)
    sum += pose.point(place.x, place.y)
  }

  sum / 3
}

fn is_drawn_near(pose: Pose, at: Vec2) -> Bool {
  List
    .filled_by(61 * 61, k => pose.point(F32(k % 61) / 30 - 1, F32(k / 61) / 60))
    .any(place => (place - at).length() < 0.6)
}

test "however the bloom hangs, the knife finds the petal that's drawn under it, or one in front" (
  seed: u8,
  wilt: Percent,
  number: PetalNumber,
  triangle: Triangle,
) {
  poses = bloom.arrange(seed).map(pose => Pose { ..pose, wilt: F32(wilt) / 100 })
  at = middle_of(poses[number], triangle)
  found = bloom.spots_at(poses, [at])[0] else panic("no petal was found")
  expect found.petal >= number and is_drawn_near(poses[found.petal], at)
}

test "every petal's rim hangs lower the more it has wilted" (
  seed: u8,
  wilt: Percent,
  less: Percent,
) {
  if less >= wilt { return }
  for pose in bloom.arrange(seed) {
    (limper, firmer) =
      (Pose { ..pose, wilt: F32(wilt) / 100 }, Pose { ..pose, wilt: F32(less) / 100 })
    expect limper.point(0, 1).y > firmer.point(0, 1).y
  }
}

// What a screen can show of a color.
fn channels(color: Rgb) -> List<F32> { [min(color.r, 1), min(color.g, 1), min(color.b, 1)] }

fn lightness(color: Rgb) -> F32 {
  shown = channels(color)
  shown[0] * 0.21 + shown[1] * 0.72 + shown[2] * 0.07
}

test "the lamp's spot stands out on any mixture of dyes, and the dye still shows in it" {
  depths: List<F32> = [0, 0.5, 1]
  tint = colors.tint(vec3(each(depths), each(depths), each(depths)))
  color = tint * each<F32>(0.5, 0.9)
  (shade, edge, middle) =
    (in_lamplight(color, 0.2), in_lamplight(color, 0.3), in_lamplight(color, 1))
  expect in_lamplight(color, 0) == color
  expect lightness(edge) > lightness(shade) * 2.5 and lightness(middle) > lightness(color) * 1.05

  // Wherever the dye has much more of one channel than of another, it plainly still has.
  (dyed, lit) = (channels(tint), channels(middle))
  for more in 0..3 {
    for less in 0..3 {
      if dyed[more] - dyed[less] > 0.3 { expect lit[more] - lit[less] > 0.15 }
    }
  }
}
