// What a press at a place belongs to, whatever the tool. The outlines are the picture's own.
import shading { Vec2 }
import ./air { Kind }
import ./air_drawing
import ./bloom
import ./jar_drawing
import ./jars { JarNumber }
import ./photos { PhotoCount }
import ./pinboard
import ./ribbons { Ribbon }
import ./stem_drawing
import ./world { World }

// Scenery does nothing, but hides what's behind it: the calyx, leaves, tape, necks and feet.
pub type Thing = petal | jar(JarNumber) | strand(Ribbon) | head(Kind) | photo | scenery

// The thing that's drawn in front here. On the bare board or table, it's the nearest thing that a
// press only just misses.
pub fn thing_at(world: World, photo_count: PhotoCount, at: Vec2) -> Thing? {
  if is_on_bloom(world, at) { return :petal }

  // Each thing within reach, and how far it's missed by, in the reverse of drawing.stet's order.
  var near = List<(Thing, F32)>()
  if jars.under(world.jars, at) is some(number) {
    near.push((:jar(number), world.jars[number].gap_to(at)))
  }

  if stem_drawing.is_trimming_at(at) { near.push((:scenery, 0)) }

  // Among the jars, a strand that's only near is behind the glass.
  if ribbons.under(world.ribbons(), at) is some(ribbon) {
    gap = ribbon.gap_to(at)
    if gap == 0 or at.y < jars.mouth_y { near.push((:strand(ribbon), gap)) }
  }

  for kind in [Kind.lamp, Kind.fan] {
    if (world.air.appliance(kind).head - at).length() < air.head_radius + 1 {
      near.push((:head(kind), air_drawing.gap_to_head(world.air, kind, at)))
    }
  }

  if air_drawing.is_stand_at(world.air, world.shown, at) { near.push((:scenery, 0)) }
  if pinboard.photo_at(photo_count, world.shown, at) is not none { near.push((:photo, 0)) }
  (thing, _) = try near.min_by(((_, gap)) => gap)
  thing
}

pub fn is_on_bloom(world: World, at: Vec2) -> Bool {
  bloom.spots_at(world.poses, [at]).any(spot => spot is not none)
}

pub fn photo_at(world: World, photo_count: PhotoCount, at: Vec2) -> Size? {
  claim if result is some(number) { number < photo_count }

  number = try pinboard.photo_at(photo_count, world.shown, at)
  if thing_at(world, photo_count, at) is some(:photo) { number } else { none }
}

// The strand that a press here belongs to, or the one that shows through a jar at just this place.
pub fn ribbon_at(world: World, photo_count: PhotoCount, at: Vec2) -> Ribbon? {
  match try thing_at(world, photo_count, at) {
    :strand(ribbon) => ribbon
    :jar(_) => {
      for number, jar in world.jars {
        if jar_drawing.is_opaque_at(jar, world.plumbing.jars[number], at) { return none }
      }

      ribbon = try ribbons.under(world.ribbons(), at)
      if ribbon.gap_to(at) == 0 { ribbon } else { none }
    }
    else => none
  }
}
