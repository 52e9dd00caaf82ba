// While the clock is paused, whatever a tool moves comes to rest. Anything that was already on its
// way has to wait, since arriving early would change what the flower goes on to drink.
import ./air { Air }
import ./jars { Jar }
import ./stem
import ./tips { Tip }
import ./world { World }

// The things that take a while to follow a tool.
pub type Setup { jars: [Jar; jars.count], tips: [Tip; stem.vein_count], air: Air }

pub fn Setup.of(world: World) -> Setup {
  Setup { jars: world.jars, tips: world.tips, air: world.air }
}

// Which of them have been moved since the clock stopped.
pub data Nudges {
  jars: [Bool; jars.count] = [false; jars.count],
  splashes: [Bool; jars.count] = [false; jars.count],
  tips: [Bool; stem.vein_count] = [false; stem.vein_count],
  fan: Bool = false,
  lamp: Bool = false,
}

pub fn Nudges.note(edit self, before: Setup, world: World) {
  for number, jar in world.jars {
    was = before.jars[number]
    if (jar.place, jar.carried_to) != (was.place, was.carried_to) { @jars[number] = true }
    if jar.splash != was.splash { @splashes[number] = true }
  }

  // A strand climbs out as its jar leaves, and dips into the one that arrives.
  for vein, tip in world.tips {
    has_new_jar = tip.rest is :in_jar(place)
      and world.jars.find_where(jar => jar.place == place) is some(number)
      and @jars[number]
    if has_new_jar or tip.rest != before.tips[vein].rest { @tips[vein] = true }
  }

  if world.air.fan.is_on != before.air.fan.is_on { @fan = true }
  if world.air.lamp.is_on != before.air.lamp.is_on { @lamp = true }
}

// Moves each of them as far as one step of the clock would.
pub fn Nudges.settle(self, edit world: World) {
  claim world.has_stood_still_since(old world)
  claim if self == Nudges {} { identical(world, old world) }

  if @fan { world.air.fan.follow_switch() }
  if @lamp { world.air.lamp.follow_switch() }
  for number in 0..jars.count {
    if @splashes[number] { world.jars[number].splash.step() }
    if @jars[number] { world.jars[number].slide() }
  }

  for vein in 0..stem.vein_count {
    if @tips[vein] { world.tips[vein].step(world.jars) }
  }
}
