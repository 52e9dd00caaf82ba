// Draws the world, from back to front.
import browser
import graphics { Frame, RenderPass }
import shading { black }
import ./bloom_drawing
import ./dropper_drawing
import ./hand { Hand, dye_in }
import ./jar_drawing
import ./room { Scene }
import ./stem_drawing
import ./world { World }

pub fn draw(world: World, hand: Hand, canvas: HTMLCanvasElement) {
  frame = Frame.new(canvas)
  view = room.view_for(F32(frame.width) / F32(frame.height))
  scene = Scene { view, pixel: view.size.y / F32(frame.height), time: F32(world.time) }
  dyes = bloom_drawing.dye_map(world.plumbing)
  frame.render_to_screen(black, (edit pass) => {
    pass.camera = scene.view
    pass.fill(pixel => room.backdrop(pixel.position_2d(), scene))
    stem_drawing.draw(edit pass, scene, world.plumbing, world.tips, hand.marked_seam(world))
    jar_drawing.draw(edit pass, scene, world.jars, world.plumbing.jars)
    bloom_drawing.draw(edit pass, scene, world.poses, dyes)
    if hand.aimed_jar(world) is some(jar) {
      dropper_drawing.draw(edit pass, scene, world.jars[jar], dye_in(hand.tool))
    }
  })
}
