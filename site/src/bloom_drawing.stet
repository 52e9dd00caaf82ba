// Draws the petals, each with the dye that its own cells hold.
import gpu
import graphics { RenderPass, Sampler, Texture }
import math { pi }
import shading {
  Rgb, Rgba, Vec2, abs, clamp, cos, floor, fract, mix, noise, rgb, rgba, round, sin, smoothstep,
  vec2, white,
}
import ./air { Air }
import ./bloom { Pose, patches_across, patches_along }
import ./cell { Cell }
import ./colors
import ./instances { item_at }
import ./petal { Spot }
import ./plumbing { Plumbing }
import ./room { Scene }
import ./shapes { coverage }

pub const greatest_depth = 255

const wound = rgb(0.05, 0.03, 0.025)
const cut_bit: u32 = 1 << 24

// The tissue between the veins is thin, so the same dye looks paler there.
const paleness: List<F32> = List.filled_by(petal.cell_count, k => {
  is_rim = k / petal.columns == petal.rows - 1
  if is_rim { 1.2 } else if petal.is_vein(k % petal.columns) { 0.7 } else { 3.2 }
})

// One pixel for each cell. It has the cell's stain, and in alpha, how full it is. The lowest bit of
// alpha is set if there's a cut on the cell's inner side.
pub fn dye_pixels(plumbing: Plumbing) -> List<u32> {
  proved require petal.has_petals(plumbing, bloom.petal_count)
  require plumbing.cells.size == petal.first_cell(0) + bloom.petal_count * petal.cell_count
  claim result.size == bloom.petal_count * petal.cell_count

  cells = plumbing.cells[petal.first_cell(0)..]
  List.filled_by(cells.size, k => {
    pixel = pixel_for(cells[k], paleness[k % petal.cell_count])
    if petal.is_nicked(plumbing, Spot.numbered(k)) { pixel | cut_bit } else { pixel & ~cut_bit }
  })
}

// The depth of a pixel's stain, from 0 to `greatest_depth`.
pub fn depth_of(pixel: u32) -> Int {
  max(pixel & 255, max((pixel >> 8) & 255, (pixel >> 16) & 255))
}

pub fn dye_map(pixels: [u32]) -> Texture {
  require pixels.size == bloom.petal_count * petal.cell_count

  sampler = Sampler { repeats: false, srgb: false, mipmaps: false }
  graphics.create_texture(pixels, petal.columns, sampler)
}

fn pixel_for(cell: Cell, pale: F32) -> u32 {
  stain = colors.stain_of(cell.sap, F32(cell.room()) * pale)
  rgba(stain.x, stain.y, stain.z, F32(cell.sap.water) / F32(cell.room())).to_bytes()
}

// Each petal is drawn twice: first as the soft shadow that it casts on those behind it.
pub fn draw(edit pass: RenderPass, scene: Scene, poses: [Pose], dyes: Texture, air: Air) {
  petals = gpu.Buffer.of(poses)
  pass.draw(
    :triangles,
    patches_across * patches_along * 6,
    poses.size * 2,
    :alpha,
    (corner, layer) => {
      pose = item_at(petals.items(), layer / 2)
      place = sheet_corner(corner) * (if layer % 2 == 0 { shadow_reach(pose) } else { vec2(1, 1) })
      at = pose.point(place.x, place.y)
      (scene.view.project(at), (place, at))
    },
    (pixel, (place, at), layer) => {
      pose = item_at(petals.items(), layer / 2)
      tissue = tissue_at(dyes, layer / 2, place)
      gash = gash_depth(dyes, layer / 2, pose, place)
      edge = edge_distance(pose, place)
      inside = coverage(edge, pixel.derivative(_ => edge).length() * 1.2 + 0.001)
      if layer % 2 == 0 { return shadow(pose, place, tissue) }
      lit = in_lamplight(surface(pose, place, tissue, edge, scene), air.heat_at(at))
      lit.mix(wound, coverage(-gash, scene.pixel))
        .with_alpha(inside * smoothstep(0.02, 0.25, place.y))
    },
  )
}

fn sheet_corner(number: Size) -> Vec2 {
  (patch, corner) = (number / 6, number % 6)
  column = patch % patches_across + corner % 2
  row = patch / patches_across + (if corner is 2 | 4 | 5 { 1 } else { 0 })
  vec2(F32(column) / F32(patches_across) * 2 - 1, F32(row) / F32(patches_along))
}

fn tissue_at(dyes: Texture, number: Size, place: Vec2) -> Rgba {
  // Fine fibers carry the color a little ahead or behind, which feathers its edge.
  fibers = noise(vec2(place.x * 26 + F32(number) * 7, place.y * 2)) - 0.5
  cell = bloom.grid_place(place.x, place.y)

  // Colors are blended from row to row, but not over a cut.
  own_row = min(floor(cell.y), F32(petal.rows - 1))
  lowest = own_row * cut_at(dyes, number, cell.x, own_row)
  highest = mix(F32(petal.rows - 1), own_row, cut_at(dyes, number, cell.x, own_row + 1))
  row = clamp(cell.y + fibers * 0.8, lowest + 0.5, highest + 0.5) + F32(number) * F32(petal.rows)
  dyes.sample(vec2(narrow_veins(cell.x) / F32(petal.columns), row / F32(dyes.height)))
}

// This is 1 if the cell has a cut on its inner side, and otherwise 0.
fn cut_at(dyes: Texture, number: Size, column: F32, row: F32) -> F32 {
  y = F32(number) * F32(petal.rows) + row
  pixel = dyes.load(column.to_int_clamped(0, petal.columns - 1), y.to_int_clamped(0, 8191))
  if row < F32(petal.rows) and pixel.to_bytes() & cut_bit != 0 { 1 } else { 0 }
}

// About how far a place is inside the gap that a cut has opened, which tapers at both ends.
fn gash_depth(dyes: Texture, number: Size, pose: Pose, place: Vec2) -> F32 {
  cell = bloom.grid_place(place.x, place.y)
  row = round(cell.y)
  (left, right) = (cut_at(dyes, number, cell.x - 0.5, row), cut_at(dyes, number, cell.x + 0.5, row))
  closed = 1 - mix(left, right, fract(cell.x - 0.5))
  (0.12 - closed * closed * 0.4 - abs(cell.y - row)) * pose.length * 0.07 - closed.powi(4)
}

// Bends a place among the columns away from the nearest vein, so that veins are drawn as fine
// lines.
fn narrow_veins(column: F32) -> F32 { column + sin((column - 1.5) * pi) * 0.2 }

fn shadow_reach(pose: Pose) -> Vec2 { vec2(1.35, 1 + 3.6 / pose.length) }

// Light that comes through a petal takes on its color, so shadows are rich and not gray. Those
// of the longest petals fall on the board, where they are plain black.
fn shadow(pose: Pose, place: Vec2, tissue: Rgba) -> Rgba {
  reach = shadow_reach(pose)
  depth = smoothstep(reach.x, 0.75, abs(place.x)) * smoothstep(reach.y, 0.86, place.y)
    * smoothstep(0, 0.3, place.y)
  tint = colors.tint(tissue.xyz())
  (tint * rgb(0.16, 0.1, 0.1) * smoothstep(32, 28, pose.length)).with_alpha(depth * 0.62)
}

fn surface(pose: Pose, place: Vec2, tissue: Rgba, edge: F32, scene: Scene) -> Rgb {
  parched = white.mix(rgb(0.82, 0.66, 0.45), smoothstep(0.45, 0.05, tissue.a))
  color = colors.tint(tissue.xyz()) * parched
  var light = brightness(pose, place) + 0.12 * smoothstep(-0.5, 0, edge)
  if scene.shows_cells { light += 0.08 - cell_walls(place, tissue.a) * 0.4 }
  in_shade = color * color.mix(white, 0.3) * rgb(0.52, 0.4 + color.b * 0.08, 0.47)
  in_shade.mix(color * rgb(1, 0.99, 0.95), light)
}

// The spot lifts a petal's shadows without changing its hue, and adds a glow that even deep dye
// shows. Neither makes yellow much brighter, so its edge is a bright line in a ring of shade.
fn in_lamplight(color: Rgb, heat: F32) -> Rgb {
  (least, most) =
    (min(color.r, min(color.g, color.b)), max(color.r, max(color.g, max(color.b, 0.001))))

  // Only a white petal turns golden, since a blue one would turn green.
  gold = rgb(1, 0.92, 0.55).mix(white, smoothstep(0.85, 0.55, least / most))
  glow = mix(0.85, 0.19, smoothstep(0.28, 0.5, heat))
  lit = (color * gold * 1.15 / most.pow(0.75)).mix(rgb(1.2, 1.05, 0.6), glow)
  (color * (1 - smoothstep(0, 0.2, heat) * 0.6)).mix(lit, smoothstep(0.2, 0.3, heat))
}

// About how far a place is outside the petal's outline, whose rim is cut into uneven teeth.
fn edge_distance(pose: Pose, place: Vec2) -> F32 {
  half_width = pose.length * pose.spread
  teeth = place.x * half_width * 0.62 + sin(place.x * 9 + pose.quirk) * 0.35
  notch = abs(fract(teeth) - 0.5) * 2
  notch_depth = mix(0.55, 1.35, fract(sin(floor(teeth + 0.5) * 3.7 + pose.quirk) * 9))
  rim = ((place.y - 1) * pose.length + notch * (0.4 + 0.6 * notch) * notch_depth) * 0.6
  side = (abs(place.x) - 1) * half_width * place.y
  max(rim, side) + 0.1
}

// One flank of each ruffle faces the window, which is up and to the left.
fn brightness(pose: Pose, place: Vec2) -> F32 {
  ruffle = pose.ruffle(place.x)
  folds = (cos(ruffle + 0.9) * 0.24 + cos(ruffle * 2.3) * 0.07) * place.y * (1 + pose.wilt)
  fibers = (noise(vec2(place.x * 42 + pose.quirk, place.y * 3)) - 0.5) * 0.12
  facing = cos(pose.heading + place.x * pose.spread + 2.2) * 0.08
  0.86 * smoothstep(-0.15, 0.95, place.y) + folds + fibers + facing
}

// A honeycomb of cells, which shrink away from their walls as they dry. Several are drawn for each
// one that's simulated.
fn cell_walls(place: Vec2, fullness: F32) -> F32 {
  at = bloom.grid_place(place.x, place.y) * vec2(3, 2.6) + noise(place * 17) * 0.5
  tile = vec2(1, 1.732)
  (one, other) =
    (((at / tile).map(fract) - 0.5) * tile, ((at / tile + 0.5).map(fract) - 0.5) * tile)
  offset = (if one.length() < other.length() { one } else { other }).abs()
  from_middle = max(offset.x, offset.dot(tile) / 2) * 2
  smoothstep(0.3 + fullness * 0.5, 0.6 + fullness * 0.5, from_middle)
}
