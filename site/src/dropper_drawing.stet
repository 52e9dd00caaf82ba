// Draws the dropper over the jar that it's aimed at.
import gpu
import graphics { RenderPass }
import shading { Quad, Rgb, Rgba, Vec2, abs, rgb, smoothstep, transparent, vec2, white }
import ./colors
import ./jars { Jar }
import ./room { Scene }
import ./sap { Dye }
import ./shapes { box_distance, coverage, paint }

pub fn draw(edit pass: RenderPass, scene: Scene, jar: Jar, dye: Dye?) {
  liquid = colors.of_dropper(dye)
  squeeze = smoothstep(0.35, 0.05, jar.splash.age)
  pass.draw_quads(
    gpu.Buffer.of([jar.foot - vec2(0, jars.drop_height)]),
    :premultiplied,
    nozzle => Quad.rectangle(nozzle - vec2(0, 8), vec2(6, 18), 0),
    (pixel, nozzle) => color_at(pixel.position_2d() - nozzle, liquid, squeeze, scene),
  )
}

fn color_at(at: Vec2, liquid: Rgb, squeeze: F32, scene: Scene) -> Rgba {
  var color = transparent
  radius = 0.35 + 0.65 * smoothstep(0, -3.5, at.y)
  tube = box_distance(at + vec2(0, 5), vec2(radius, 5), 0.2)
  paint(edit color, rgb(0.7, 0.88, 0.9), coverage(tube, scene.pixel) * 0.45)
  paint(edit color, liquid, coverage(max(tube + 0.2, -7.5 - at.y), scene.pixel))

  bulb = box_distance(at + vec2(0, 12.8), vec2(1.7 - squeeze * 0.6, 3), 1.6 - squeeze * 0.6)
  collar = box_distance(at + vec2(0, 9.8), vec2(1.6, 0.6), 0.3)
  paint(edit color, liquid * (0.7 - at.x * 0.2), coverage(bulb, scene.pixel))
  paint(edit color, white * (0.7 - at.x * 0.15), coverage(collar, scene.pixel))
  paint(edit color, white, smoothstep(0.2, 0, abs(at.x + radius * 0.5)) * color.a * 0.4)
  color
}
