// Draws the world, from back to front. sight.stet has to look through things in the reverse order.
import browser
import graphics { Frame, RenderPass, Texture }
import shading { black, transparent }
import ./air_drawing
import ./bloom_drawing
import ./dropper_drawing
import ./hand { Hand }
import ./jar_drawing
import ./lens
import ./photo_drawing
import ./photos
import ./room { Scene }
import ./sight { Target }
import ./stem_drawing
import ./toolbox { dye_in }
import ./vapor
import ./world { World }

// `aim` is what a press would reach.
pub fn draw(world: World, hand: Hand, aim: Target?, prints: [Texture], canvas: HTMLCanvasElement) {
  proved require prints.size <= photos.most_kept

  // The petals are handed on just as the world has posed them.
  claim before bloom_drawing.draw(_, _, poses, _, _) { identical(poses, world.poses[..]) }

  var frame = Frame.new(canvas)
  view = world.shown
  scene = Scene { view, pixel: view.size.y / F32(frame.height), time: world.time() }
  dyes = bloom_drawing.dye_map(bloom_drawing.dye_pixels(world.plumbing))
  magnified = hand.lens_at().map(at => {
    frame.render_to_texture(lens.picture_pixels, lens.picture_pixels, transparent, (edit pass) => {
      draw_room(edit pass, lens.close_up(scene, at), world, hand, aim, dyes, prints)
    })
  })

  frame.render_to_screen(black, (edit pass) => {
    draw_room(edit pass, scene, world, hand, aim, dyes, prints)
    if hand.lens_at() is some(at) and magnified is some(picture) {
      lens.draw(edit pass, scene, at, picture)
    }
  })
}

fn draw_room(
  edit pass: RenderPass,
  scene: Scene,
  world: World,
  hand: Hand,
  aim: Target?,
  dyes: Texture,
  prints: [Texture],
) {
  proved require prints.size <= photos.most_kept

  pass.camera = scene.view
  pass.fill(pixel => room.backdrop(pixel.position_2d(), scene))
  photo_drawing.draw(edit pass, scene, world.shown, prints)
  air_drawing.draw_appliances(edit pass, scene, world.shown, world.air)
  marked = if aim is some(:seam(seam)) { some(seam) } else { none }
  stem_drawing.draw(edit pass, scene, world.plumbing, world.tips, marked)
  jar_drawing.draw(edit pass, scene, world.jars, world.plumbing.jars)

  // The beam passes behind the bloom, so the only petals that look lit are those that it warms.
  air_drawing.draw_beam(edit pass, scene, world.air)
  bloom_drawing.draw(edit pass, scene, world.poses, dyes, world.air)
  air_drawing.draw_draft(edit pass, scene, world.air)
  vapor.draw(edit pass, world.wisps)
  if aim is some(:drip(jar)) {
    dropper_drawing.draw(edit pass, scene, world.jars[jar], dye_in(hand.tool))
  }
}
