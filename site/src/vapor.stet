// The wisps that show where water is leaving the petals. They're always white, since the dye stays.
import gpu
import graphics { RenderPass }
import shading { Quad, Vec2, noise, random, rgb, smoothstep, vec2 }
import ./air { Air }
import ./bloom { Pose }
import ./petal { Spot }
import ./plumbing { Millionths, Plumbing }
import ./room { step_seconds }

const life_seconds: F32 = 6
const tries_per_step = 24

// A cell that's tried gives off a wisp for about this much water that it loses.
const water_per_wisp: F32 = 1400

// `age` runs from 0 to 1.
pub data Wisp { at: Vec2, size: F32, age: F32 = 0 }

// Tries cells at random, and each gives off a wisp in proportion to the water that it's losing.
pub fn rising_from(
  plumbing: Plumbing,
  poses: [Pose],
  drying: [Millionths],
  seed: Int,
) -> List<Wisp> {
  require poses.size == bloom.petal_count and drying.size == plumbing.cells.size
  proved require petal.has_petals(plumbing, poses.size)

  var wisps = List<Wisp>()
  for k in 0..tries_per_step {
    dice = (seed *% tries_per_step +% k) *% 3
    last = poses.size * petal.cell_count - 1
    spot = Spot.numbered((random(dice) * F32(last)).to_int_clamped(0, last))
    loss = F32(plumbing.cells[spot.cell()].sap.water * drying[spot.cell()]) / 1_000_000
    if random(dice +% 1) * water_per_wisp >= loss { continue }
    wisps.push(Wisp { at: poses[spot.petal].middle_of(spot), size: random(dice +% 2) })
  }

  wisps
}

pub fn drift(edit wisps: List<Wisp>, air: Air, time: F32) {
  for edit wisp in wisps {
    eddy = (noise(wisp.at * 0.09 + vec2(0, time * 0.3)) - 0.5) * 7
    lift = 2.5 + wisp.size * 3 + air.heat_at(wisp.at) * 6
    wisp.at += (vec2(eddy + wisp.at.x * 0.1, -lift) + air.fan.aim() * air.wind_at(wisp.at) * 45)
      * step_seconds
    wisp.age += step_seconds / life_seconds
  }

  wisps.retain(wisp => wisp.age < 1)
}

// Each wisp is a glinting droplet in a puff of mist.
pub fn draw(edit pass: RenderPass, wisps: [Wisp]) {
  pass.draw_quads(
    gpu.Buffer.of(wisps),
    :alpha,
    wisp => Quad.square(wisp.at, 1 + wisp.age * 3),
    (pixel, wisp) => {
      distance = (pixel.position_2d() - wisp.at).length()
      mist = smoothstep(1 + wisp.age * 3, 0, distance) * 0.022
      droplet = smoothstep(0.16 + wisp.size * 0.16, 0.04, distance) * 0.5
      rgb(0.9, 0.97, 1)
        .with_alpha((mist + droplet) * smoothstep(0, 0.15, wisp.age) * (1 - wisp.age))
    },
  )
}
