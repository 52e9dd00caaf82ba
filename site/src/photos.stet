// Photographs of the flower, which are pinned to the board.
import browser
import gpu
import graphics { Frame, RenderPass, Texture }
import shading {
  Camera2d, Quad, Rgba, Vec2, black, direction, rgb, sin, smoothstep, transparent, vec2,
}
import ./air { Air, Kind }
import ./bloom { Pose }
import ./bloom_drawing
import ./clock { Reading }
import ./room { Scene }
import ./shapes { box_distance, coverage, paint }
import ./world { World }
import ./petal

pub const most_kept = 4

pub type PhotoCount = Int where 0 <= it <= most_kept

const print_pixels = 384
const backdrop = rgb(0.02, 0.025, 0.05)
const subject = Camera2d { top_left: bloom.center - vec2(37, 38), size: vec2(74, 74) }

pub data Caption { reading: Reading, switched_on: List<Kind> }

pub type Photo { poses: List<Pose>, dyes: List<u32>, pub readonly caption: Caption }
  claim @dyes.size == bloom.petal_count * petal.cell_count

pub fn Photo.of(world: World) -> Photo {
  Photo {
    poses: world.poses,
    dyes: bloom_drawing.dye_pixels(world.plumbing),
    caption: Caption { reading: clock.read(world), switched_on: world.air.switched_on() },
  }
}

pub fn Photo.shows_color(self) -> Bool { bloom_drawing.shows_color(@dyes) }

// Draws the photograph, to be kept for as long as the GPU is.
pub fn Photo.print(self) -> Texture {
  dyes = bloom_drawing.dye_map(@dyes)
  graphics.create_texture_by_drawing(
    print_pixels,
    print_pixels,
    backdrop.opaque(),
    (edit pass) => bloom_drawing.draw(edit pass, scene_for(print_pixels), @poses, dyes, Air {}),
  )
}

// Draws it afresh on a square canvas, so that it's sharp at any size.
pub fn Photo.enlarge(self, canvas: HTMLCanvasElement) {
  graphics.resize_to_display(canvas)
  frame = Frame.new(canvas)
  (scene, dyes) = (scene_for(frame.height), bloom_drawing.dye_map(@dyes))
  frame.render_to_screen(
    backdrop,
    (edit pass) => bloom_drawing.draw(edit pass, scene, @poses, dyes, Air {}),
  )
}

fn scene_for(pixels: Int) -> Scene {
  Scene { view: subject, pixel: subject.size.y / F32(pixels), time: 0 }
}

// They hang on both sides of the flower, or under its leaves if the window is too narrow for that.
pub fn place_for(number: Int, shown: Camera2d) -> Vec2 {
  require 0 <= number < most_kept

  if shown.size.x < 112 { return vec2([F32(-32), 32, -16, 16][number], 69.5) }
  [vec2(-47, 31), vec2(47, 56), vec2(-47, 69), vec2(49, 74)][number]
}

fn tilt_of(number: Int) -> Vec2 { direction(sin(F32(number) * 2.6 + 4) * 0.08) }

fn paper_distance(at: Vec2) -> F32 { box_distance(at, vec2(7, 7.8), 0.2) }

// The number of the photograph that hangs at this place, when there are `count` of them.
pub fn under(count: PhotoCount, shown: Camera2d, at: Vec2) -> Size? {
  claim if result is some(number) { number < count }

  for number in 0..count {
    if paper_distance((at - place_for(number, shown)).rotate(tilt_of(number))) < 0 { return number }
  }

  none
}

// A photograph, and then the next older one, or the next newer if it's the oldest.
pub fn with_neighbor(newest_first: [Photo], number: Size) -> List<Photo> {
  require number < newest_first.size
  claim result.size == min(newest_first.size, 2)

  if newest_first.size == 1 { return [newest_first[number]] }
  neighbor = if number + 1 < newest_first.size { number + 1 } else { number - 1 }
  [newest_first[number], newest_first[neighbor]]
}

pub fn draw(edit pass: RenderPass, scene: Scene, shown: Camera2d, prints: [Texture]) {
  require prints.size <= most_kept

  for number, print in prints {
    tilt = tilt_of(number)
    pass.draw_quads(
      gpu.Buffer.of([place_for(number, shown)]),
      :premultiplied,
      center => Quad.square(center, 10),
      (pixel, center) => card((pixel.position_2d() - center).rotate(tilt), print, scene),
    )
  }
}

fn card(at: Vec2, print: Texture, scene: Scene) -> Rgba {
  var color = transparent
  paper = paper_distance(at)
  paint(edit color, black, smoothstep(1, -0.5, paper - at.y * 0.04) * 0.7)
  paint(edit color, rgb(0.72, 0.7, 0.64), coverage(paper, scene.pixel))

  on_print = (at + vec2(0, 0.8)) / 12.6
  stride = scene.pixel / 12.6
  picture = print.sample_with_gradients(on_print + 0.5, vec2(stride, 0), vec2(0, stride))
  paint(edit color, picture.rgb(), coverage(box_distance(on_print, vec2(0.5, 0.5), 0), stride))

  on_magnet = at + vec2(0, 7.5)
  paint(
    edit color,
    rgb(0.9, 0.6, 0.1) * (0.8 - on_magnet.y * 0.4),
    coverage(on_magnet.length() - 0.9, scene.pixel),
  )
  color
}
