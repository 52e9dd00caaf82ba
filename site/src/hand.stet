// What the pointer does to the world.
import shading { Vec2 }
import ./air { Kind }
import ./jars { JarNumber }
import ./knife
import ./petal { Spot }
import ./photos { PhotoCount }
import ./sight { Target }
import ./stem { Strand }
import ./toolbox { Tool, dye_in }
import ./world { World }

// Places are in the room's units.
pub type Gesture = pick_up(Tool) | switch(Kind) | press(Vec2) | move(Vec2) | release

// A blade remembers the last spot that it cut, and whether this stroke has made its one slit. An
// appliance remembers where its head is from the pointer.
pub type Grip =
  | jar(JarNumber)
  | strand(Strand)
  | blade(Spot?, has_slit: Bool)
  | appliance(Kind, offset: Vec2)
  | lamplight

// `tapped_at` is where the pointer went down, until it's up or has moved far enough to be a drag.
// For just as long, `tapped_photo` is the photograph that Move went down on, if any.
pub type Hand {
  pub readonly tool: Tool = :move,
  pub readonly at: Vec2? = none,
  pub readonly grip: Grip? = none,
  tapped_at: Vec2? = none,
  pub readonly tapped_photo: Size? = none,
}

pub fn Hand.new() -> Hand { Hand {} }

// `photo_count` is how many photographs hang on the board.
pub fn Hand.apply(edit self, gesture: Gesture, edit world: World, photo_count: PhotoCount) {
  match gesture {
    :pick_up(tool) => @pick_up(tool, edit world)
    :switch(kind) => world.air.switch(kind)
    :press(at) => @press(at, edit world, photo_count)
    :move(at) => @move(at, edit world)
    :release => @release(edit world)
  }
}

pub fn Hand.pick_up(edit self, tool: Tool, edit world: World) {
  @release(edit world)
  @tool = tool
}

// The rest of this tap or drag does nothing. The table is left as it is, so nothing is put down.
pub fn Hand.empty(edit self) { (@grip, @tapped_at, @tapped_photo) = (none, none, none) }

// What a press would reach now, for the cursor, the dotted line or the dropper to show. This is
// asked at every frame, so it doesn't look where nothing would be shown.
pub fn Hand.aim(self, world: World, photo_count: PhotoCount) -> Target? {
  at = try @at
  is_shown = match @tool {
    :move | :knife => @grip is none
    :lens => false
    :red | :yellow | :blue | :water => not sight.is_too_high_to_drip(at)
  }

  if is_shown { sight.target(@tool, world, photo_count, at) } else { none }
}

pub fn Hand.lens_at(self) -> Vec2? {
  if @tool == :lens and @grip is none { @at } else { none }
}

fn Hand.press(edit self, at: Vec2, edit world: World, photo_count: PhotoCount) {
  @release(edit world)
  (@at, @tapped_at) = (at, at)
  match sight.target(@tool, world, photo_count, at) {
    some(:head(kind)) => @grip = :appliance(kind, world.air.appliance(kind).head - at)
    some(:jar(number)) => @grip = :jar(number)
    some(:strand(strand)) => @grip = :strand(strand)
    some(:photo(number, beside)) => {
      @tapped_photo = number
      if beside is some(strand) { @grip = :strand(strand) }
    }
    some(:bloom) => if world.air.lamp.is_on {
      @grip = :lamplight
      world.air.lamp.target = at
    }
    some(:seam(seam)) => knife.slit(edit world, seam)
    some(:drip(jar)) => world.squeeze_dropper(jar, dye_in(@tool))
    none => if @tool == :knife {
      @grip = :blade(knife.stroke(edit world, at, at, none), false)
    }
  }
}

fn Hand.move(edit self, at: Vec2, edit world: World) {
  from = @tapped_at else @at else at
  @at = at
  if @tapped_at is some(start) and (at - start).length() < 1 { return }
  (@tapped_at, @tapped_photo) = (none, none)
  grip = @grip else return
  match grip {
    :jar(number) => world.jars[number].carry_to(at.x)
    :strand(strand) => world.move_strand(strand, :in_air(at))
    :blade(latest, has_slit) => {
      crossed = if has_slit { none } else { knife.seam_along(world, from, at) }
      if crossed is some(seam) { knife.slit(edit world, seam) }
      @grip = :blade(knife.stroke(edit world, from, at, latest), has_slit or crossed is not none)
    }
    :appliance(kind, offset) => {
      world.move_appliance(kind, at + offset)
      world.air.appliance(kind).target = none
      world.air.appliance(kind).is_on = true
    }
    :lamplight => if world.air.lamp.is_on and sight.is_on_bloom(world, at) {
      world.air.lamp.target = at
    }
  }
}

// Empties the hand, and puts down what it dragged. A tap has moved nothing, so it puts nothing
// down, even what was in hand at a past moment.
fn Hand.release(edit self, edit world: World) {
  (held, is_tap) = (@grip, @tapped_at is not none)
  @empty()
  grip = held else return
  match grip {
    :jar(number) => if not is_tap { jars.put_down(edit world.jars, number) }
    :strand(strand) => if not is_tap { world.put_down_strand(strand) }
    :blade(_, _) | :lamplight => {}
    :appliance(kind, _) => if is_tap { world.air.switch(kind) }
  }
}
