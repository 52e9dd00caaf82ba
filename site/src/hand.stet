// What the pointer does to the world.
import shading { Vec2 }
import ./jars
import ./ribbons
import ./stem { Strand }
import ./tips
import ./world { World }

// Places are in the room's units.
pub type Gesture = press(Vec2) | move(Vec2) | release

pub type Grip = jar(Size) | strand(Strand)

pub type Hand { pub readonly at: Vec2? = none, pub readonly grip: Grip? = none }

pub fn Hand.new() -> Hand { Hand {} }

pub fn Hand.apply(edit self, gesture: Gesture, edit world: World) {
  match gesture {
    :press(at) => @press(at, edit world)
    :move(at) => @move(at, edit world)
    :release => @release(edit world)
  }
}

// What a press here would take hold of. A strand is out of reach where it's inside a jar.
pub fn grip_at(world: World, at: Vec2) -> Grip? {
  if jars.under(world.jars, at) is some(number) { return :jar(number) }
  :strand((try ribbons.under(world.ribbons(), at)).strand)
}

fn Hand.press(edit self, at: Vec2, edit world: World) {
  @release(edit world)
  (@at, @grip) = (at, grip_at(world, at))
}

fn Hand.move(edit self, at: Vec2, edit world: World) {
  @at = at
  grip = @grip else return
  match grip {
    :jar(number) => world.jars[number].carry_to(at.x)
    :strand(strand) => world.move_strand(strand, :in_air(at))
  }
}

fn Hand.release(edit self, edit world: World) {
  grip = @grip.take() else return
  match grip {
    :jar(number) => jars.put_down(edit world.jars, number)
    :strand(strand) => if world.tips[strand.first].rest is :in_air(at) {
      world.move_strand(strand, tips.rest_for(at))
    }
  }
}
