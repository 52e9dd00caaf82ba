// What the pointer does to the world.
import shading { Vec2, vec2 }
import ./air { Kind }
import ./bloom
import ./jars { JarNumber }
import ./knife
import ./petal { Spot }
import ./ribbons
import ./sap { Dye }
import ./stem { Seam, Strand }
import ./tips
import ./world { World }

pub table Tool | hint: Str {
  move         | "Drag a jar or a strand to change what the flower drinks. Drag the fan or the lamp to make it thirstier."
  knife        | "Tap a strand to slit it in two. Or cut a petal: dye may find a way around, but cut tips dry up."
  lens         | "Hold the glass over a petal. Cells that are drying out pull water from their neighbors."
  red          | "Tap a jar to add a drop of red. What does it make with yellow?"
  yellow       | "Tap a jar to add a drop of yellow. What does it make with blue?"
  blue         | "Tap a jar to add a drop of blue. What does it make with red?"
  water        | "Tap a jar to top it up with clear water."
}

pub table dye_in(tool: Tool) -> Dye? {
  :red    => :red
  :yellow => :yellow
  :blue   => :blue
  else    => none
}

// Places are in the room's units.
pub type Gesture = pick_up(Tool) | switch(Kind) | press(Vec2) | move(Vec2) | release

// A blade remembers the last spot that it cut, and whether this stroke has made its one slit. An
// appliance remembers where its head is from the pointer.
pub type Grip =
  | jar(JarNumber)
  | strand(Strand)
  | blade(Spot?, has_slit: Bool)
  | appliance(Kind, offset: Vec2)
  | lamplight

// `tapped_at` is where the pointer went down, until it's up or has moved far enough to be a drag.
pub type Hand {
  pub readonly tool: Tool = :move,
  pub readonly at: Vec2? = none,
  pub readonly grip: Grip? = none,
  tapped_at: Vec2? = none,
}

pub fn Hand.new() -> Hand { Hand {} }

pub fn Hand.apply(edit self, gesture: Gesture, edit world: World) {
  match gesture {
    :pick_up(tool) => {
      @release(edit world)
      @tool = tool
    }
    :switch(kind) => world.air.switch(kind)
    :press(at) => @press(at, edit world)
    :move(at) => @move(at, edit world)
    :release => @release(edit world)
  }
}

// The table has been changed under it, so the rest of this drag does nothing.
pub fn Hand.lose_grip(edit self) { (@grip, @tapped_at) = (none, none) }

// What a press here would take hold of, with Move. Whatever is behind a petal is out of reach.
pub fn grip_at(world: World, at: Vec2) -> Grip? {
  grip = try thing_at(world, at)
  if is_on_bloom(world, at) { none } else { grip }
}

// A strand is out of reach where it's inside a jar.
fn thing_at(world: World, at: Vec2) -> Grip? {
  if appliance_at(world, at) is some(grip) { return grip }
  if jars.under(world.jars, at) is some(number) { return :jar(number) }
  :strand((try ribbons.under(world.ribbons(), at)).strand)
}

fn appliance_at(world: World, at: Vec2) -> Grip? {
  for kind in [Kind.lamp, Kind.fan] {
    offset = world.air.appliance(kind).head - at
    if offset.length() < air.head_radius + 1 { return :appliance(kind, offset) }
  }

  none
}

fn is_on_bloom(world: World, at: Vec2) -> Bool {
  bloom.spots_at(world.poses, [at]).any(spot => spot is not none)
}

// Whether anything is in front of the board here. A strand and a neck count only where they're
// drawn, with a little to spare.
pub fn is_board_hidden(world: World, at: Vec2) -> Bool {
  thing_at(world, at) is some(:appliance(_, _) | :jar(_))
    or world.ribbons().any(ribbon => ribbon.curve.distance_to(at) < ribbon.half_width() + 0.5)
    or Kind.all.any(kind => world.air.neck(kind, world.shown).distance_to(at) < 1.25)
    or is_on_bloom(world, at)
}

fn can_aim_lamp_at(world: World, at: Vec2) -> Bool {
  world.air.lamp.is_on and is_on_bloom(world, at)
}

// The seam that a press would slit now.
pub fn Hand.marked_seam(self, world: World) -> Seam? {
  if @tool == :knife and @grip is none { knife.seam_at(world, try @at) } else { none }
}

// The jar that the dropper is over, if the hand is holding one.
pub fn Hand.aimed_jar(self, world: World) -> JarNumber? {
  at = try @at
  if @tool is not :red | :yellow | :blue | :water or at.y < ribbons.fork_y { return none }
  jars.under(world.jars, vec2(at.x, max(at.y, jars.mouth_y + jars.height / 2)))
}

// The place of a press with Move, if letting go now would be a tap that does nothing to the table.
pub fn Hand.idle_tap(self) -> Vec2? {
  if @tool == :move and @grip is none | some(:strand(_)) { @tapped_at } else { none }
}

pub fn Hand.lens_at(self) -> Vec2? {
  if @tool == :lens and @grip is none { @at } else { none }
}

fn Hand.press(edit self, at: Vec2, edit world: World) {
  @release(edit world)
  (@at, @tapped_at) = (at, at)

  // The fan and the lamp answer to any tool.
  @grip = if @tool == :move { grip_at(world, at) } else { appliance_at(world, at) }
  if @grip is not none { return }
  match @tool {
    :move => if can_aim_lamp_at(world, at) {
      @grip = :lamplight
      world.air.lamp.target = at
    }
    :knife => if knife.seam_at(world, at) is some(seam) {
      knife.slit(edit world, seam)
    } else {
      @grip = :blade(knife.stroke(edit world, at, at, none), false)
    }
    :lens => {}
    :red | :yellow | :blue | :water => if @aimed_jar(world) is some(jar) {
      world.squeeze_dropper(jar, dye_in(@tool))
    }
  }
}

fn Hand.move(edit self, at: Vec2, edit world: World) {
  from = @tapped_at else @at else at
  @at = at
  if @tapped_at is some(start) and (at - start).length() < 1 { return }
  @tapped_at = none
  grip = @grip else return
  match grip {
    :jar(number) => world.jars[number].carry_to(at.x)
    :strand(strand) => world.move_strand(strand, :in_air(at))
    :blade(latest, has_slit) => {
      crossed = if has_slit { none } else { knife.seam_along(world, from, at) }
      if crossed is some(seam) { knife.slit(edit world, seam) }
      @grip = :blade(knife.stroke(edit world, from, at, latest), has_slit or crossed is not none)
    }
    :appliance(kind, offset) => {
      world.move_appliance(kind, at + offset)
      world.air.appliance(kind).target = none
      world.air.appliance(kind).is_on = true
    }
    :lamplight => if can_aim_lamp_at(world, at) { world.air.lamp.target = at }
  }
}

fn Hand.release(edit self, edit world: World) {
  is_tap = @tapped_at.take() is not none
  grip = @grip.take() else return
  match grip {
    :jar(number) => jars.put_down(edit world.jars, number)
    :strand(strand) => if world.tips[strand.first].rest is :in_air(at) {
      world.move_strand(strand, tips.rest_for(at))
    }
    :blade(_, _) | :lamplight => {}
    :appliance(kind, _) => if is_tap { world.air.switch(kind) }
  }
}
