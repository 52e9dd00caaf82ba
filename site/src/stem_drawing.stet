// Draws the stem, with the dye that's on its way up each vein.
import gpu
import graphics { RenderPass }
import math { tau }
import shading {
  Quad, Rgba, Vec2, Vec3, abs, clamp, cos, fract, gray, mix, noise, rgb, smoothstep, step,
  transparent, vec2,
}
import ./colors
import ./curves { Curve }
import ./plumbing { Plumbing }
import ./ribbons { Ribbon, fork_y, tape_bottom_y, top_y, vein_width }
import ./room { Scene }
import ./shapes { box_distance, coverage, paint }
import ./stem { Seam }
import ./tips { Tip }
import ./instances { item_at }
import ./petal

const segments = 48
const leaf_green = rgb(0.2, 0.42, 0.13)
const pith = rgb(0.55, 0.74, 0.38)
const trimmings_middle = vec2(0, 50)
const trimmings_size = vec2(36, 30)

// A length of stem. `veins` and `levels` each say where it starts and ends among the stem's cells.
data Piece { curve: Curve, veins: Vec2, levels: Vec2 }

const above_fork = Piece {
  curve: Curve {
    start: vec2(0, top_y),
    leaving: vec2(0, top_y + 3),
    arriving: vec2(0, fork_y - 3),
    end: vec2(0, fork_y),
  },
  veins: vec2(0, F32(stem.vein_count)),
  levels: vec2(F32(stem.level_count - 1), F32(stem.fork_level)),
}

fn below_fork(ribbon: Ribbon) -> Piece {
  veins = vec2(F32(ribbon.strand.first), F32(ribbon.strand.last + 1))
  Piece { curve: ribbon.curve, veins, levels: vec2(F32(stem.fork_level), 0) }
}

// A dotted line runs down the `marked` seam.
pub fn draw(
  edit pass: RenderPass,
  scene: Scene,
  plumbing: Plumbing,
  tips: [Tip; stem.vein_count],
  marked: Seam?,
) {
  proved require petal.has_petals(plumbing, 0)

  mark = F32(if marked is some(seam) { seam + 1 } else { -1 })
  pieces = gpu.Buffer.of(ribbons.of_strands(plumbing, tips).map(below_fork) + [above_fork])
  cells = plumbing.cells[..stem.cell_count]
  stains = gpu.Buffer.of(cells.map(cell => colors.stain_of(cell.sap, F32(cell.room()) * 0.35)))
  pass.draw(
    :triangle_strip,
    segments * 2 + 2,
    pieces.size,
    :alpha,
    (corner, number) => {
      curve = item_at(pieces.items(), number).curve
      reach = item_at(pieces.items(), number).half_width() + scene.pixel
      place = vec2(if corner % 2 == 0 { -reach } else { reach }, F32(corner / 2) / F32(segments))
      (scene.view.project(curve.point(place.y) + curve.sideways(place.y) * place.x), place)
    },
    (_, place, number) => item_at(pieces.items(), number)
      .color_at(place, stains.items(), mark, scene),
  )

  pass.draw_quads(
    gpu.Buffer.of([trimmings_middle]),
    :premultiplied,
    center => Quad.rectangle(center, trimmings_size, 0),
    (pixel, _) => trimmings(pixel.position_2d(), scene.pixel),
  )
}

fn Piece.half_width(self) -> F32 { (@veins.y - @veins.x) / 2 * vein_width }

// `place` has the distance from the piece's middle, and how far along it is, from 0 to 1.
fn Piece.color_at(self, place: Vec2, stains: [Vec3], mark: F32, scene: Scene) -> Rgba {
  vein = clamp((@veins.x + @veins.y) / 2 + place.x / vein_width, @veins.x, @veins.y - 0.01)
  level = mix(@levels.x, @levels.y, place.y)
  stain = stain_at(stains, vein, level).mix(stain_at(stains, vein, level + 1), fract(level))
  core = smoothstep(0.5, -0.8, cos(vein * tau))
  vessel = pith.mix(colors.tint(stain), smoothstep(0, 0.6, stain.max_abs_component()))
  across = place.x / @half_width()
  roundness = 1 - 0.3 * (across + 0.25) * (across + 0.25)
  dash = coverage(abs(vein - mark) * vein_width - 0.14, scene.pixel)
  (leaf_green.mix(vessel, core * 0.92) * roundness).mix(
    gray(step(0.4, fract(level * 1.5 - scene.time))),
    if @levels.y == 0 { dash } else { 0 },
  ).with_alpha(coverage(abs(place.x) - @half_width(), scene.pixel))
}

fn stain_at(stains: [Vec3], vein: F32, level: F32) -> Vec3 {
  column = vein.to_int_clamped(0, stem.vein_count - 1)
  item_at(stains, stem.cell_at(column, level.to_int_clamped(0, stem.level_count - 1)))
}

// Whether the calyx, a leaf or the tape is drawn at a place. Their shadows don't count.
pub fn is_trimming_at(at: Vec2) -> Bool {
  box_distance(at - trimmings_middle, trimmings_size / 2, 0) < 0 and trimmings(at, 0.01).a > 0.5
}

fn trimmings(at: Vec2, pixel: F32) -> Rgba {
  var color = transparent
  paint_leaf(edit color, vec2(at.x - 1.7, at.y - 59.8), 15, pixel)
  paint_leaf(edit color, vec2(-at.x - 1.7, at.y - 60), 12.5, pixel)
  paint_calyx(edit color, at, pixel)
  paint_tape(edit color, at, pixel)
  color
}

// A narrow leaf that arches up and to the right from where `at` is zero.
fn paint_leaf(edit color: Rgba, at: Vec2, length: F32, pixel: F32) {
  along = at.x / length
  if not 0 < along < 1 { return }
  off_rib = at.y + along * (0.9 - along * 0.72) * length
  blade = abs(off_rib) - (0.7 + along * 2.2) * (1 - along)
  shade = 1.05 - 0.35 * coverage(-off_rib, pixel) + along * 0.3
  paint(edit color, leaf_green * rgb(0.9, 0.95, 1.4) * shade, coverage(blade, pixel * 1.3))
}

// The green cup that the petals grow from.
fn paint_calyx(edit color: Rgba, at: Vec2, pixel: F32) {
  half_width = 2 + 3.6 * smoothstep(58.5, 48, at.y)
  across = at.x / half_width
  cup = max(abs(at.x) - half_width, at.y - 57.6 + across * across * 0.5)
  bract_edge = at.y - 52.6 - abs(fract(across * 1.1 + 0.5) - 0.5) * 5
  bracts = 0.85 - 0.3 * smoothstep(-1.2, 0, bract_edge) + 0.6 * coverage(-bract_edge, pixel * 2)
  roundness = 1.2 - 0.5 * (across + 0.3) * (across + 0.3) + cos(across * 22) * 0.04
  paint(edit color, leaf_green * (roundness * bracts), coverage(cup, pixel))
}

// Masking tape holds the flower to the board, and holds its strands together above.
fn paint_tape(edit color: Rgba, at: Vec2, pixel: F32) {
  on_tape = (at - vec2(0, tape_bottom_y - 1.3)).rotate(vec2(0.997, 0.07))
  tape = box_distance(on_tape, vec2(6 + noise(on_tape * vec2(0.1, 3)) * 0.6, 1.3), 0)
  bulge = smoothstep(3, 1.6, abs(at.x)) * at.x * -0.1
  paint(edit color, rgb(0, 0, 0), smoothstep(0.7, -0.2, tape) * 0.4)
  paint(
    edit color,
    rgb(0.76, 0.66, 0.43) * (0.9 + bulge + noise(at * 5) * 0.08),
    coverage(tape, pixel),
  )
}
