// What the pointer does to the world.
import shading { Vec2, vec2 }
import ./air { Kind }
import ./jars { JarNumber }
import ./knife
import ./petal { Spot }
import ./photos { PhotoCount }
import ./ribbons
import ./sap { Dye }
import ./sight
import ./stem { Seam, Strand }
import ./tips
import ./world { World }

pub table Tool | hint: Str {
  move         | "Drag a jar or a strand to change what the flower drinks. Drag the fan or the lamp to make it thirstier."
  knife        | "Tap a strand to slit it in two. Or cut a petal: dye may find a way around, but cut tips dry up."
  lens         | "Hold the glass over a petal. Cells that are drying out pull water from their neighbors."
  red          | "Tap a jar to add a drop of red. What does it make with yellow?"
  yellow       | "Tap a jar to add a drop of yellow. What does it make with blue?"
  blue         | "Tap a jar to add a drop of blue. What does it make with red?"
  water        | "Tap a jar to top it up with clear water."
}

pub table dye_in(tool: Tool) -> Dye? {
  :red    => :red
  :yellow => :yellow
  :blue   => :blue
  else    => none
}

// Places are in the room's units.
pub type Gesture = pick_up(Tool) | switch(Kind) | press(Vec2) | move(Vec2) | release

// A blade remembers the last spot that it cut, and whether this stroke has made its one slit. An
// appliance remembers where its head is from the pointer.
pub type Grip =
  | jar(JarNumber)
  | strand(Strand)
  | blade(Spot?, has_slit: Bool)
  | appliance(Kind, offset: Vec2)
  | lamplight

// `tapped_at` is where the pointer went down, until it's up or has moved far enough to be a drag.
// For just as long, `tapped_photo` is the photograph that Move went down on, if any.
pub type Hand {
  pub readonly tool: Tool = :move,
  pub readonly at: Vec2? = none,
  pub readonly grip: Grip? = none,
  tapped_at: Vec2? = none,
  pub readonly tapped_photo: Size? = none,
}

pub fn Hand.new() -> Hand { Hand {} }

// `photo_count` is how many photographs hang on the board.
pub fn Hand.apply(edit self, gesture: Gesture, edit world: World, photo_count: PhotoCount = 0) {
  match gesture {
    :pick_up(tool) => {
      @release(edit world)
      @tool = tool
    }
    :switch(kind) => world.air.switch(kind)
    :press(at) => @press(at, edit world, photo_count)
    :move(at) => @move(at, edit world)
    :release => @release(edit world)
  }
}

// The rest of this tap or drag does nothing.
pub fn Hand.lose_grip(edit self) { (@grip, @tapped_at, @tapped_photo) = (none, none, none) }

// What a press here would take hold of, with Move. A photograph can't be dragged, so a drag from
// one still takes a strand that's just beside it.
pub fn grip_at(world: World, photo_count: PhotoCount, at: Vec2) -> Grip? {
  match try sight.thing_at(world, photo_count, at) {
    :jar(number) => :jar(number)
    :strand(ribbon) => :strand(ribbon.strand)
    :head(kind) => :appliance(kind, world.air.appliance(kind).head - at)
    :photo => :strand((try sight.nearest_ribbon(world, at)).strand)
    :petal | :scenery => none
  }
}

fn can_aim_lamp_at(world: World, at: Vec2) -> Bool {
  world.air.lamp.is_on and sight.is_on_bloom(world, at)
}

// The seam that a press would slit now.
pub fn Hand.marked_seam(self, world: World, photo_count: PhotoCount) -> Seam? {
  if @tool == :knife and @grip is none { knife.seam_at(world, photo_count, try @at) } else { none }
}

// The jar that the dropper is over, if the hand is holding one. It hangs in front of whatever is
// between the tape and the jars, except for a head or a petal.
pub fn Hand.aimed_jar(self, world: World, photo_count: PhotoCount) -> JarNumber? {
  at = try @at
  if @tool is not :red | :yellow | :blue | :water or at.y < ribbons.fork_y { return none }
  match sight.thing_at(world, photo_count, at) {
    some(:jar(number)) => number
    some(:head(_) | :petal) => none
    else => sight.nearest_jar(world, vec2(at.x, max(at.y, jars.mouth_y + jars.height / 2)))
  }
}

pub fn Hand.lens_at(self) -> Vec2? {
  if @tool == :lens and @grip is none { @at } else { none }
}

fn Hand.press(edit self, at: Vec2, edit world: World, photo_count: PhotoCount) {
  @release(edit world)
  (@at, @tapped_at) = (at, at)
  if @tool == :move { @tapped_photo = sight.photo_at(world, photo_count, at) }

  // The fan and the lamp answer to any tool.
  grip = grip_at(world, photo_count, at)
  if @tool == :move or grip is some(:appliance(_, _)) { @grip = grip }
  if @grip is not none { return }
  match @tool {
    :move => if can_aim_lamp_at(world, at) {
      @grip = :lamplight
      world.air.lamp.target = at
    }
    :knife => if knife.seam_at(world, photo_count, at) is some(seam) {
      knife.slit(edit world, seam)
    } else {
      @grip = :blade(knife.stroke(edit world, at, at, none), false)
    }
    :lens => {}
    :red | :yellow | :blue | :water => if @aimed_jar(world, photo_count) is some(jar) {
      world.squeeze_dropper(jar, dye_in(@tool))
    }
  }
}

fn Hand.move(edit self, at: Vec2, edit world: World) {
  from = @tapped_at else @at else at
  @at = at
  if @tapped_at is some(start) and (at - start).length() < 1 { return }
  (@tapped_at, @tapped_photo) = (none, none)
  grip = @grip else return
  match grip {
    :jar(number) => world.jars[number].carry_to(at.x)
    :strand(strand) => world.move_strand(strand, :in_air(at))
    :blade(latest, has_slit) => {
      crossed = if has_slit { none } else { knife.seam_along(world, from, at) }
      if crossed is some(seam) { knife.slit(edit world, seam) }
      @grip = :blade(knife.stroke(edit world, from, at, latest), has_slit or crossed is not none)
    }
    :appliance(kind, offset) => {
      world.move_appliance(kind, at + offset)
      world.air.appliance(kind).target = none
      world.air.appliance(kind).is_on = true
    }
    :lamplight => if can_aim_lamp_at(world, at) { world.air.lamp.target = at }
  }
}

// A tap has moved nothing, so it puts nothing down, even what was in hand at a past moment.
fn Hand.release(edit self, edit world: World) {
  (held, is_tap) = (@grip, @tapped_at is not none)
  @lose_grip()
  grip = held else return
  match grip {
    :jar(number) => if not is_tap { jars.put_down(edit world.jars, number) }
    :strand(strand) => if not is_tap and world.tips[strand.first].rest is :in_air(at) {
      world.move_strand(strand, tips.rest_for(at))
    }
    :blade(_, _) | :lamplight => {}
    :appliance(kind, _) => if is_tap { world.air.switch(kind) }
  }
}
