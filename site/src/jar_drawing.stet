// Draws the jars, and the colored light that they cast on the table.
import gpu
import graphics { RenderPass }
import shading {
  Quad, Rgb, Rgba, Vec2, abs, black, fract, mix, noise, rgb, sin, smoothstep, sqrt, step,
  transparent, vec2, white,
}
import ./colors
import ./jars { Jar, half_width, height }
import ./room { Scene }
import ./sap { Sap }
import ./shapes { coverage, paint }

const glass = rgb(0.7, 0.88, 0.9)

const fall_seconds: F32 = 0.25

// `splash` is the time in seconds since the last drop landed, and is negative while that falls.
data Look {
  foot: Vec2,
  level: F32,
  tilt: F32,
  is_dry: Bool,
  water: Rgba,
  earlier_water: Rgba,
  drop: Rgb,
  splash: F32,
}

fn look_of(jar: Jar, sap: Sap) -> Look {
  Look {
    foot: jar.foot,
    level: jars.water_level(sap),
    tilt: jar.tilt,
    is_dry: sap.water == 0,
    water: water_color(sap),
    earlier_water: water_color(jar.splash.before),
    drop: colors.of_dropper(jar.splash.dye),
    splash: min(jar.splash.age - fall_seconds, 9),
  }
}

// The stronger the dye, the less can be seen through it.
fn water_color(sap: Sap) -> Rgba {
  stain = colors.stain_of(sap, F32(sap.water) * 0.22)
  colors.of_water(stain).with_alpha(mix(0.15, 1, stain.max_abs_component()))
}

// Whether the jar's dye hides what's behind it at a place in the room. About three drops do.
pub fn is_opaque_at(jar: Jar, sap: Sap, at: Vec2) -> Bool {
  jar.gap_to(at) == 0 and jar.foot.y - at.y < jars.water_level(sap) and water_color(sap).a > 0.75
}

pub fn draw(edit pass: RenderPass, scene: Scene, row: [Jar], contents: [Sap]) {
  require contents.size == row.size

  unsorted = List.filled_by(row.size, k => look_of(row[k], contents[k]))
  looks = gpu.Buffer.of(unsorted.sorted_by(look => look.foot.y))
  pass.draw_quads(
    looks,
    :premultiplied,
    look => Quad.rectangle(look.foot + vec2(2, 1), vec2(20, 8), 0),
    (pixel, look) => look.cast_light(pixel.position_2d() - look.foot, scene),
  )
  pass.draw_quads(
    looks,
    :premultiplied,
    look => Quad.rectangle(
      look.foot - vec2(0, height / 2),
      vec2(half_width * 2 + 2, height + 8),
      0,
    ),
    (pixel, look) => look.color_at(pixel.position_2d() - look.foot, scene),
  )
}

// Here and below, `at` is measured from the jar's foot.
fn Look.cast_light(self, at: Vec2, scene: Scene) -> Rgba {
  var color = transparent
  slanted = vec2(at.x - at.y * 1.1, at.y - 1.3)
  paint(edit color, black, smoothstep(1, 0.5, (slanted / vec2(7, 3.2)).length()) * 0.5)
  shimmer = 0.7 + 0.5 * noise(slanted * vec2(0.9, 1.6) + scene.time * 0.4)
  pool = smoothstep(1, 0.1, ((slanted - vec2(0, 0.7)) / vec2(4.8, 1.9)).length())
  paint(edit color, @water.rgb() * shimmer, if @is_dry { 0 } else { pool * 0.7 })
  color
}

fn Look.color_at(self, at: Vec2, scene: Scene) -> Rgba {
  (radius, bow, body) = (jars.radius_at(at), jars.bow_at(at), jars.outline_distance(at))
  var color = transparent
  paint(edit color, glass, 0.025 + 0.3 * smoothstep(-0.55, 0, body))
  paint(edit color, glass * @water.rgb(), 0.2 * smoothstep(-1.2, -0.9, at.y - bow))
  if not @is_dry { @paint_water(edit color, at, bow, scene) }
  paint_glints(edit color, at, radius, bow, scene)
  color *= coverage(body, scene.pixel)
  if @splash < 0 { @paint_drop(edit color, at, scene) }
  color
}

fn Look.paint_water(self, edit color: Rgba, at: Vec2, bow: F32, scene: Scene) {
  ripple = sin(abs(at.x) * 2 - @splash * 14) * 0.25 * step(0, @splash) * smoothstep(1.2, 0, @splash)
  depth = at.y + @level - at.x * @tilt + ripple
  walls = max(abs(at.x) - half_width + 0.4, at.y - bow + 0.9)
  across = at.x / half_width
  water = @water_at(vec2(at.x, depth))
  glow = 0.95 - 0.55 * across * across - 0.25 * smoothstep(5, 0, depth)
  paint(edit color, water.rgb() * glow, coverage(max(walls, -depth - bow), scene.pixel) * water.a)

  surface = max(walls, abs(depth) - bow)
  sheen = 0.1 + 0.35 * smoothstep(-0.25, 0, surface)
  opacity = coverage(surface, scene.pixel) * (sheen + water.a * 0.5)
  paint(edit color, water.rgb().mix(white, sheen), opacity)
}

// A drop billows out from where it landed, and leaves the new color behind it.
fn Look.water_at(self, from_splash: Vec2) -> Rgba {
  if @splash < 0 { return @earlier_water }
  billows = noise(from_splash * 0.7 + noise(from_splash * 0.5 + @splash) * 2.5) * 4
  reached = smoothstep(0, 2, sqrt(@splash) * 14 - from_splash.length() - billows)
  @earlier_water.mix(@water.mix(@drop.opaque(), smoothstep(1.6, 0, @splash) * 0.8), reached)
}

fn Look.paint_drop(self, edit color: Rgba, at: Vec2, scene: Scene) {
  fallen = (1 + @splash / fall_seconds).powi(2)
  from_drop = at + vec2(0, mix(jars.drop_height - 0.6, @level, fallen))
  paint(edit color, @drop, coverage((from_drop * vec2(1, 0.75)).length() - 0.7, scene.pixel))
}

fn paint_glints(edit color: Rgba, at: Vec2, radius: F32, bow: F32, scene: Scene) {
  (across, up) = (at.x / radius, bow - at.y)
  lip = abs(abs(at.y + height - 0.25) - bow) - 0.17
  thread = abs(up - height + 1.4 + at.x * 0.04) - 0.1
  paint(edit color, glass, coverage(lip, scene.pixel) * 0.55 + coverage(thread, scene.pixel) * 0.22)

  on_body = smoothstep(1, 3, up) * smoothstep(14, 11.5, up)
  window =
    smoothstep(0.1, 0.05, abs(across + 0.66)) * 0.36 + smoothstep(0.04, 0, abs(across - 0.8)) * 0.2
  marks = max(abs(fract(up / 2) - 0.5) * 2 - 0.05, abs(across - 0.45) - 0.13)
  paint(edit color, white, (window + coverage(marks, scene.pixel) * 0.3) * on_body)
}
