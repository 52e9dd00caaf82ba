// The colors that dyes make. They mix as a child expects paints to: yellow and blue make green.
import shading { Rgb, Vec3, rgb, vec3, white }
import ./sap { Dye, Sap }

// A stain has a number from 0 to 1 for each of red, yellow and blue. Their proportions give its
// hue, and the greatest gives its depth. That rises ever more slowly, so that the first trace of
// dye shows, and a rim that holds a hundred times as much isn't black.
pub fn stain_of(sap: Sap, volume: F32) -> Vec3 {
  strongest = F32(max(sap.red, max(sap.yellow, sap.blue)))
  scale = 1 / (strongest + volume + 1)
  vec3(F32(sap.red) * scale, F32(sap.yellow) * scale, F32(sap.blue) * scale)
}

// The color of something white that has this stain.
pub fn tint(stain: Vec3) -> Rgb {
  depth = max(stain.max_abs_component(), 0.0001)
  hue(stain / depth).map(channel => max(channel, 0.001).pow(depth * (0.25 + depth * 2.4)))
}

// The color of water that has this stain. Clear water is given a hint of blue, or it wouldn't show.
pub fn of_water(stain: Vec3) -> Rgb {
  tint(stain) * rgb(0.45, 0.8, 1).mix(white, min(stain.max_abs_component() * 2, 1))
}

pub fn of_dropper(dye: Dye?) -> Rgb {
  var sap = Sap {}
  if dye is some(color) { sap.add_dye(color, 500) }
  of_water(stain_of(sap, 100))
}

// Blends between colors that were chosen by eye. An uneven mix of all three dyes can be brown.
fn hue(mixture: Vec3) -> Rgb {
  // Most of what the three have in common would only dull the color, so that's left out.
  common = min(mixture.x, min(mixture.y, mixture.z)) * 0.8
  vivid = (mixture - common) / (1 - common)
  (red, yellow, blue) = (vivid.x, vivid.y, vivid.z)
  pinks = white.mix(rgb(0.93, 0.1, 0.24), red)
  oranges = rgb(1, 0.85, 0.07).mix(rgb(1, 0.42, 0.05), red)
  violets = rgb(0.08, 0.44, 0.95).mix(rgb(0.52, 0.17, 0.86), red)
  greens = rgb(0.1, 0.72, 0.25).mix(rgb(0.5, 0.16, 0.36), red)
  pinks.mix(oranges, yellow).mix(violets.mix(greens, yellow), blue)
}

fn color_of(sap: Sap) -> Rgb { tint(stain_of(sap, 100)) }

test "clear water leaves a petal white, and yellow with blue turns it green" {
  expect color_of(Sap {}) == white
  green = color_of(Sap { yellow: 300, blue: 300 })
  expect green.g > green.r * 3 and green.g > green.b * 3
}
