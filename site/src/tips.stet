// The cut ends of the stem's veins. Each has a Tip, and those of one strand are always equal.
import shading { Vec2, abs, clamp, vec2 }
import ./jars { Jar, Place }
import ./room

// A tip reaches down to the first of these in a jar, and passes over the jars at the second.
const dipped_y = room.standing_y - 1.3
const clear_y = jars.mouth_y - 2.5

// A strand drops into a jar from this far above its mouth, and this far to either side of its
// middle.
const drop_reach_above: F32 = 5
const drop_reach_across: F32 = 9

pub type Rest = in_jar(Place) | in_air(Vec2)

// `rest` is where the tip is to be, and `at` is how far it has got.
pub data Tip { rest: Rest, at: Vec2 }

pub fn Tip.new(place: Place) -> Tip { Tip { rest: :in_jar(place), at: goal_of(:in_jar(place)) } }

fn goal_of(rest: Rest) -> Vec2 {
  match rest {
    :in_jar(place) => vec2(jars.foot_of(place).x, dipped_y)
    :in_air(at) => vec2(clamp(at.x, -36, 36), clamp(at.y, max(74 - abs(at.x) * 0.5, 64), clear_y))
  }
}

// A strand that's let go in or just over a jar drops into it. Anywhere else, it stays in the air.
pub fn rest_for(at: Vec2) -> Rest {
  place = jars.nearest_place(at.x)
  is_over_jar =
    at.y > jars.mouth_y - drop_reach_above and abs(at.x - jars.foot_of(place).x) < drop_reach_across
  if is_over_jar { :in_jar(place) } else { :in_air(at) }
}

// The jar that this tip can drink from. It has to have got there, and so has the jar.
pub fn Tip.source(self, row: [Jar; jars.count]) -> Size? {
  claim if result is some(jar) { jar < jars.count and @rest == :in_jar(row[jar].place) }

  :in_jar(place) = @rest else return none
  if (@at - goal_of(@rest)).length() > 3 { return none }
  jars.standing_at(row, place)
}

// A tip climbs out of one jar before it crosses to another, and waits above an empty place.
pub fn Tip.step(edit self, row: [Jar; jars.count]) {
  goal = goal_of(@rest)
  is_waiting = @rest is :in_jar(place) and jars.standing_at(row, place) is none
  toward = if abs(goal.x - @at.x) < 1 and not is_waiting {
    goal
  } else {
    vec2(if @at.y > jars.mouth_y { @at.x } else { goal.x }, min(goal.y, clear_y))
  }

  @at = @at.mix(toward, 0.2)
}
