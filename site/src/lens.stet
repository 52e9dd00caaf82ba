// The magnifying glass.
import gpu
import graphics { RenderPass, Texture }
import shading { Camera2d, Quad, Rgba, Vec2, abs, black, rgb, smoothstep, transparent, vec2, white }
import ./room { Scene }
import ./shapes { box_distance, coverage, paint }

pub const picture_pixels = 768
const radius: F32 = 16
const magnification: F32 = 3

// The scene as it's seen through the glass.
pub fn close_up(scene: Scene, center: Vec2) -> Scene {
  width = radius * 2 / magnification
  view = Camera2d { top_left: center - width / 2, size: vec2(width, width) }
  Scene { ..scene, view, pixel: width / F32(picture_pixels) * 2, shows_cells: true }
}

pub fn draw(edit pass: RenderPass, scene: Scene, center: Vec2, picture: Texture) {
  pass.draw_quads(
    gpu.Buffer.of([center]),
    :premultiplied,
    at => Quad.square(at, radius + 9),
    (pixel, at) => color_at(pixel.position_2d() - at, picture, scene),
  )
}

fn color_at(at: Vec2, picture: Texture, scene: Scene) -> Rgba {
  var color = transparent
  outside = at.length() - radius
  on_handle = at.rotate(vec2(0.707, -0.707)) - vec2(radius + 7, 0)
  handle = box_distance(on_handle, vec2(7.5, 1.4), 1.2)
  paint(edit color, black, smoothstep(3, 0, min(outside, handle + 1)) * 0.5)
  paint(edit color, rgb(0.3, 0.11, 0.04) * (1 - on_handle.y * 0.5), coverage(handle, scene.pixel))
  paint(edit color, picture.sample(at / (radius * 2) + 0.5).rgb(), coverage(outside, scene.pixel))

  gleam = smoothstep(0.6, 1.4, -(at.x + at.y) / radius)
  paint(edit color, white, smoothstep(1, 0, abs(outside + 2)) * gleam * 0.3)
  brass = rgb(0.7, 0.48, 0.14) * (0.9 + gleam * 0.6 - abs(outside) * 0.8)
  paint(edit color, brass, coverage(abs(outside) - 0.6, scene.pixel))
  color
}
