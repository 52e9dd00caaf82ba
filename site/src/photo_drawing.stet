// Draws the photographs, pinned to the board or opened large.
import browser
import gpu
import graphics { Frame, RenderPass, Texture }
import shading { Camera2d, Quad, Rgba, Vec2, black, rgb, smoothstep, transparent, vec2 }
import ./air { Air }
import ./bloom
import ./bloom_drawing
import ./photos { Photo }
import ./pinboard
import ./room { Scene }
import ./shapes { box_distance, coverage, paint }

const print_pixels = 384
const backdrop = rgb(0.02, 0.025, 0.05)
const subject = Camera2d { top_left: bloom.center - vec2(37, 38), size: vec2(74, 74) }

// A texture for each photograph in `printed`. They go with the GPU, so this notes how many GPUs had
// been lost when they were made.
pub type Prints {
  pub readonly textures: List<Texture> = [],
  printed: List<Photo> = [],
  gpus_lost: Int = 0,
}
  claim @textures.size <= photos.most_kept

pub fn Prints.new() -> Prints { Prints {} }

// They're all printed again when a photograph is added, and for each new GPU.
pub fn Prints.keep_up_with(edit self, pinned: List<Photo>, gpus_lost: Int) {
  proved require pinned.size <= photos.most_kept

  if @printed == pinned and @gpus_lost == gpus_lost { return }
  (@printed, @gpus_lost) = (pinned, gpus_lost)
  @textures = pinned.map(make_print)
}

fn make_print(photo: Photo) -> Texture {
  dyes = bloom_drawing.dye_map(photo.dyes)
  graphics.create_texture_by_drawing(
    print_pixels,
    print_pixels,
    backdrop.opaque(),
    (edit pass) => bloom_drawing.draw(
      edit pass,
      scene_for(print_pixels),
      photo.poses,
      dyes,
      Air {},
    ),
  )
}

// Draws it afresh on a square canvas, so that it's sharp at any size.
pub fn enlarge(photo: Photo, canvas: HTMLCanvasElement) {
  graphics.resize_to_display(canvas)
  frame = Frame.new(canvas)
  (scene, dyes) = (scene_for(frame.height), bloom_drawing.dye_map(photo.dyes))
  frame.render_to_screen(
    backdrop,
    (edit pass) => bloom_drawing.draw(edit pass, scene, photo.poses, dyes, Air {}),
  )
}

fn scene_for(pixels: Int) -> Scene {
  Scene { view: subject, pixel: subject.size.y / F32(pixels), time: 0 }
}

pub fn draw(edit pass: RenderPass, scene: Scene, shown: Camera2d, prints: [Texture]) {
  require prints.size <= photos.most_kept

  for number, print in prints {
    tilt = pinboard.tilt_of(number)
    pass.draw_quads(
      gpu.Buffer.of([pinboard.place_for(number, shown)]),
      :premultiplied,
      center => Quad.square(center, 10),
      (pixel, center) => card((pixel.position_2d() - center).rotate(tilt), print, scene),
    )
  }
}

fn card(at: Vec2, print: Texture, scene: Scene) -> Rgba {
  var color = transparent
  paper = pinboard.paper_distance(at)
  paint(edit color, black, smoothstep(1, -0.5, paper - at.y * 0.04) * 0.7)
  paint(edit color, rgb(0.72, 0.7, 0.64), coverage(paper, scene.pixel))

  on_print = (at + vec2(0, 0.8)) / 12.6
  stride = scene.pixel / 12.6
  picture = print.sample_with_gradients(on_print + 0.5, vec2(stride, 0), vec2(0, stride))
  paint(edit color, picture.rgb(), coverage(box_distance(on_print, vec2(0.5, 0.5), 0), stride))

  on_magnet = at + vec2(0, 7.5)
  paint(
    edit color,
    rgb(0.9, 0.6, 0.1) * (0.8 - on_magnet.y * 0.4),
    coverage(on_magnet.length() - 0.9, scene.pixel),
  )
  color
}
