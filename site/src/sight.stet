// What a press at a place reaches, with each tool. It goes by what's drawn in front there, and the
// outlines are the picture's own.
import shading { Vec2, abs, vec2 }
import ./air { Kind }
import ./air_drawing
import ./bloom
import ./jar_drawing
import ./jars { Jar, JarNumber }
import ./knife
import ./photos { PhotoCount }
import ./pinboard
import ./ribbons { Ribbon }
import ./stem { Seam, Strand }
import ./stem_drawing
import ./toolbox { Tool }
import ./world { World }

// How far a small child can miss a thing by, and still have meant it. A strand's reach is measured
// from its middle line, and a head's from its center. A jar's is a box around it, which goes
// halfway to the next place.
const strand_reach: F32 = 4.5
const head_reach = air.head_radius + 1
const jar_reach_across = jars.spacing / 2
const jar_reach_above: F32 = 1
const jar_reach_below: F32 = 2

// ## What each tool reaches

// Any tool reaches a `head`. The knife reaches a `seam`, the dropper a jar to `drip` into, and Move
// the rest.
pub type Target =
  | head(Kind)
  | jar(JarNumber)
  | strand(Strand)
  | photo(Size, beside: Strand?)
  | bloom
  | seam(Seam)
  | drip(JarNumber)

// A tool reaches only the thing that's in front, but for one exception in each of the next three
// functions.
pub fn target(tool: Tool, world: World, photo_count: PhotoCount, at: Vec2) -> Target? {
  claim if result is some(:photo(number, _)) { number < photo_count }
  claim if result is some(:drip(_)) { tool is :red | :yellow | :blue | :water }

  thing = thing_at(world, photo_count, at)
  if thing is some(:head(kind)) { return :head(kind) }
  match tool {
    :move => target_for_move(try thing, world, at)
    :knife => :seam(try knife.nearest_seam(try ribbon_for_knife(try thing, world, at), at))
    :lens => none
    :red | :yellow | :blue | :water => :drip(try jar_for_dropper(thing, world, at))
  }
}

// A photograph can't be dragged, so a drag from one still takes a strand that's just beside it.
fn target_for_move(thing: Thing, world: World, at: Vec2) -> Target? {
  match thing {
    :jar(number) => :jar(number)
    :strand(ribbon) => :strand(ribbon.strand)
    :photo(number) => :photo(number, nearest_ribbon(world, at).map(ribbon => ribbon.strand))
    :petal => :bloom
    else => none
  }
}

// The knife also reaches a strand that shows through a jar at just this place.
fn ribbon_for_knife(thing: Thing, world: World, at: Vec2) -> Ribbon? {
  match thing {
    :strand(ribbon) => ribbon
    :jar(_) => {
      for number, jar in world.jars {
        if jar_drawing.is_opaque_at(jar, world.plumbing.jars[number], at) { return none }
      }

      ribbon = try nearest_ribbon(world, at)
      if ribbon.gap_to(at) == 0 { ribbon } else { none }
    }
    else => none
  }
}

// The dropper also works from above a jar, where it hangs in front of all but a head or a petal.
fn jar_for_dropper(thing: Thing?, world: World, at: Vec2) -> JarNumber? {
  if is_too_high_to_drip(at) { return none }
  match thing {
    some(:jar(number)) => number
    some(:head(_) | :petal) => none
    else => nearest_jar(world, vec2(at.x, max(at.y, jars.mouth_y + jars.height / 2)))
  }
}

pub fn is_too_high_to_drip(at: Vec2) -> Bool { at.y < ribbons.fork_y }

// ## What's in front, whatever the tool

// Scenery does nothing, but hides what's behind it: the calyx, leaves, tape, necks and feet.
pub type Thing = petal | jar(JarNumber) | strand(Ribbon) | head(Kind) | photo(Size) | scenery

// The thing that's drawn in front here. On the bare board or table, it's the nearest thing that a
// press only just misses.
pub fn thing_at(world: World, photo_count: PhotoCount, at: Vec2) -> Thing? {
  claim if result is some(:photo(number)) { number < photo_count }

  if is_on_bloom(world, at) { return :petal }

  // Each thing within reach, and how far it's missed by, in the reverse of drawing.stet's order.
  var near = List<(Thing, F32)>()
  if nearest_jar(world, at) is some(number) {
    near.push((:jar(number), world.jars[number].gap_to(at)))
  }

  if stem_drawing.is_trimming_at(at) { near.push((:scenery, 0)) }

  // Among the jars, a strand that's only near is behind the glass.
  if nearest_ribbon(world, at) is some(ribbon) {
    gap = ribbon.gap_to(at)
    if gap == 0 or at.y < jars.mouth_y { near.push((:strand(ribbon), gap)) }
  }

  for kind in [Kind.lamp, Kind.fan] {
    if (world.air.appliance(kind).head - at).length() < head_reach {
      near.push((:head(kind), air_drawing.gap_to_head(world.air, kind, at)))
    }
  }

  if air_drawing.is_stand_at(world.air, world.shown, at) { near.push((:scenery, 0)) }
  if pinboard.photo_at(photo_count, world.shown, at) is some(number) {
    near.push((:photo(number), 0))
  }

  (thing, _) = try near.min_by(((_, gap)) => gap)
  thing
}

// The jar that's drawn in front at a place, or else the nearest within reach. Those that stand
// lower on the table are in front, and then those with later numbers.
fn nearest_jar(world: World, at: Vec2) -> JarNumber? {
  numbers: List<JarNumber> = List.filled_by(jars.count, k => jars.count - 1 - k)
  numbers
    .filter(k => is_within_reach(world.jars[k], at))
    .min_by(k => (world.jars[k].gap_to(at), -world.jars[k].foot.y))
}

fn is_within_reach(jar: Jar, at: Vec2) -> Bool {
  abs(at.x - jar.foot.x) < jar_reach_across
    and -jar_reach_below < jar.foot.y - at.y < jars.height + jar_reach_above
}

// The strand that's drawn in front at a place, or else the nearest within reach. Later ones are
// drawn over earlier ones.
fn nearest_ribbon(world: World, at: Vec2) -> Ribbon? {
  world.ribbons()
    .filter(ribbon => ribbon.curve.distance_to(at) < strand_reach or ribbon.gap_to(at) == 0)
    .reversed()
    .min_by(ribbon => ribbon.gap_to(at))
}

pub fn is_on_bloom(world: World, at: Vec2) -> Bool {
  bloom.spots_at(world.poses, [at]).any(spot => spot is not none)
}
