// Draws the fan and the lamp, and the draft and the beam that come from them.
import gpu
import graphics { RenderPass }
import shading {
  Camera2d, Quad, Rgb, Rgba, Vec2, abs, cos, gray, mix, noise, rgb, saturate, sin, smoothstep,
  transparent, vec2, white,
}
import ./air { Air, Appliance, Kind, head_radius, spot_radius }
import ./curves { Curve }
import ./room { Scene }
import ./shapes { box_distance, coverage, paint }

const lamplight = rgb(1, 0.72, 0.32)
const mint = rgb(0.28, 0.62, 0.58)
const coral = rgb(0.8, 0.2, 0.08)
const beads_per_neck = 110

// One ring of a bendy neck, or the weighted foot that it stands on.
data Knob { at: Vec2, radii: Vec2, color: Rgb }

pub fn draw_appliances(edit pass: RenderPass, scene: Scene, shown: Camera2d, air: Air) {
  pass.draw_quads(
    gpu.Buffer.of(stands(air, shown)),
    :alpha,
    knob => Quad.rectangle(knob.at, knob.radii * 2 + 1, 0),
    (pixel, knob) => {
      on_knob = (pixel.position_2d() - knob.at) / knob.radii
      enamel(knob.color, on_knob)
        .with_alpha(coverage((on_knob.length() - 1) * knob.radii.y, scene.pixel))
    },
  )
  pass.draw_quads(
    gpu.Buffer.of([air.fan]),
    :premultiplied,
    fan => Quad.square(fan.head, 10),
    (pixel, fan) => fan_head(facing(fan, pixel.position_2d()), air, scene),
  )
  pass.draw_quads(
    gpu.Buffer.of([air.lamp]),
    :premultiplied,
    lamp => Quad.square(lamp.head, 10),
    (pixel, lamp) => lamp_head(facing(lamp, pixel.position_2d()), lamp.power, scene),
  )
}

pub fn draw_draft(edit pass: RenderPass, scene: Scene, air: Air) {
  pass.draw_quads(
    gpu.Buffer.of([air.fan].filter(fan => fan.power > 0.01)),
    :add,
    fan => Quad.stroke(fan.head + fan.aim() * 28, fan.head + fan.aim() * 45, 30),
    (pixel, _) => white.with_alpha(draft(pixel.position_2d(), air, scene)),
  )
}

pub fn draw_beam(edit pass: RenderPass, scene: Scene, air: Air) {
  pass.draw_quads(
    gpu.Buffer.of([air.lamp].filter(lamp => lamp.power > 0.01)),
    :add,
    lamp => Quad.stroke(lamp.head, air.spot(), 16),
    (pixel, lamp) => lamplight.with_alpha(
      beam(facing(lamp, pixel.position_2d()), (air.spot() - lamp.head).length(), scene) * lamp.power
    ),
  )
}

// Whether a neck or its foot is drawn at a place.
pub fn is_stand_at(air: Air, shown: Camera2d, at: Vec2) -> Bool {
  stands(air, shown).any(knob => ((at - knob.at) / knob.radii).length() < 1)
}

// About how far a place is outside a head, which is 0 wherever that's drawn, and within the fan's
// cage.
pub fn gap_to_head(air: Air, kind: Kind, at: Vec2) -> F32 {
  on_head = facing(air.appliance(kind), at)
  max(0, match kind {
    :fan => min(motor_distance(on_head), on_cage(on_head).length() - head_radius)
    :lamp => min(
      min(socket_distance(on_head), shade_distance(on_head)),
      (opening_share(on_head) - 1) * 2.5,
    )
  })
}

fn stands(air: Air, shown: Camera2d) -> List<Knob> {
  stand(air.neck(:fan, shown), mint) + stand(air.neck(:lamp, shown), coral)
}

// A neck, and its foot on the table.
fn stand(neck: Curve, color: Rgb) -> List<Knob> {
  foot = neck.start
  beads = List.filled_by(beads_per_neck, k => Knob {
    at: neck.point(F32(k + 2) / F32(beads_per_neck + 1)),
    radii: vec2(0.75, 0.75),
    color: gray(0.2),
  })

  [
    Knob { at: foot + vec2(0, 0.9), radii: vec2(7.2, 2.1), color: color * 0.3 },
    Knob { at: foot, radii: vec2(7, 2.1), color },
  ] + beads
}

// A place as an appliance sees it: x is the way that it faces, and y is toward its underside.
fn facing(appliance: Appliance, at: Vec2) -> Vec2 {
  (aim, offset) = (appliance.aim(), at - appliance.head)
  vec2(offset.dot(aim), aim.cross(offset) * (if aim.x < 0 { -1 } else { 1 }))
}

// Glossy paint on a rounded thing, at a place that runs from -1 to 1 across it each way.
fn enamel(color: Rgb, place: Vec2) -> Rgb {
  gleam = smoothstep(0.45, 0, (place - vec2(-0.2, -0.5)).length())
  color * max(1 - place.y * 0.35 - place.length_squared() * 0.35, 0) + gleam * 0.35
}

fn motor_distance(at: Vec2) -> F32 { box_distance(at + vec2(4.4, 0), vec2(3.6, 2.7), 2.3) }

// The cage is turned toward the bloom, so it looks narrow.
fn on_cage(at: Vec2) -> Vec2 { at / vec2(0.55, 1) }

fn fan_head(at: Vec2, air: Air, scene: Scene) -> Rgba {
  var color = transparent
  motor = motor_distance(at)
  paint(edit color, enamel(mint, (at + vec2(5, 0)) / vec2(5, 2.7)), coverage(motor, scene.pixel))

  on_disc = on_cage(at)
  (radius, angle) = (on_disc.length(), on_disc.y.atan2(on_disc.x + 0.0001))
  blur = 0.1 + air.fan.power * 0.7
  blade = smoothstep(
    -blur,
    blur,
    cos((angle - air.spin) * 3 + radius * 0.3) + 0.3 - 1.3 * (radius / 6.6).powi(8),
  )
  paint(edit color, rgb(0.95, 0.8, 0.5) * (0.75 + 0.2 * sin((angle - air.spin) * 3)), blade * 0.9)

  wires = max(abs(sin(angle * 9)) * radius / 9 - 0.06, radius - head_radius + 0.3)
  paint(
    edit color,
    gray(0.6),
    coverage(min(wires, abs(radius - 4.4) - 0.06), scene.pixel * 1.5) * 0.7,
  )
  paint(
    edit color,
    mint * (1 - at.y * 0.05),
    coverage(abs(radius - head_radius + 0.3) - 0.33, scene.pixel * 1.5),
  )
  hub = (at - vec2(0.7, 0)) / vec2(1.2, 1.7)
  paint(edit color, enamel(mint, hub), coverage(hub.length() - 1, scene.pixel))
  color
}

fn socket_distance(at: Vec2) -> F32 { box_distance(at + vec2(5.2, 0), vec2(2.6, 2.1), 1.2) }

fn on_shade(at: Vec2) -> Vec2 { (at - vec2(3.5, 0)) / vec2(8, 6.6) }

fn shade_distance(at: Vec2) -> F32 { max((on_shade(at).length() - 1) * 6.6, at.x - 3.5) }

// This is 0 in the middle of the shade's opening, and 1 at its edge.
fn opening_share(at: Vec2) -> F32 { ((at - vec2(3.5, 0)) / vec2(2, 6.6)).length() }

fn lamp_head(at: Vec2, power: F32, scene: Scene) -> Rgba {
  var color = transparent
  socket = socket_distance(at)
  paint(
    edit color,
    enamel(coral * 0.8, (at + vec2(5.5, 0)) / vec2(4, 2.1)),
    coverage(socket, scene.pixel),
  )

  shade = shade_distance(at)
  paint(edit color, enamel(coral, on_shade(at) + vec2(0.3, 0)), coverage(shade, scene.pixel))

  opening = opening_share(at)
  lining = gray(0.4).mix(lamplight * 1.5, power) * (1.1 - opening * 0.4)
  paint(edit color, lining, coverage((opening - 1) * 2.5, scene.pixel))
  bulb = max((at - vec2(3, 0)).length() - 2.6, min((opening - 1) * 2, 3.5 - at.x))
  paint(edit color, gray(0.7).mix(rgb(1.5, 1.3, 0.9), power), coverage(bulb, scene.pixel))
  color
}

// Streaks that stream away from the fan.
fn draft(at: Vec2, air: Air, scene: Scene) -> F32 {
  local = facing(air.fan, at)
  lane = local.y / (6 + abs(local.x) * 0.36) * 9 + sin(local.x * 0.15 - scene.time * 5) * 0.3
  streaks = smoothstep(0.68, 1, noise(vec2(local.x * 0.07 - scene.time * 3.5, lane)))
  streaks * air.wind_at(at) * 0.13
}

// A cone of light with dust turning in it, and a halo around the bulb. The cone ends at the spot,
// which is `reach` away.
fn beam(at: Vec2, reach: F32, scene: Scene) -> F32 {
  width = mix(6, spot_radius * 1.2, saturate((at.x - 3) / max(reach - 3, 1)))
  cone = smoothstep(1.05, 0.7, abs(at.y) / width) * smoothstep(3, 5, at.x)
    * smoothstep(reach + 6, 0, at.x)
  dust = 0.75 + 0.4 * noise(vec2(at.y / width * 5, scene.time * 0.3))
  cone * dust * 0.2 + smoothstep(13, 0, (at - vec2(4.5, 0)).length()).powi(3) * 0.4
}
