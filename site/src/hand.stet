// What the pointer does to the world.
import shading { Vec2 }
import ./air { Kind }
import ./jars { JarNumber }
import ./knife
import ./petal { Spot }
import ./photos { PhotoCount }
import ./sight { Target }
import ./stem { Strand }
import ./toolbox { Tool, dye_in }
import ./world { World }

// A pointer that slips by less than this has still only tapped.
const least_drag: F32 = 1

// Places are in the room's units.
pub type Gesture = pick_up(Tool) | switch(Kind) | press(Vec2) | move(Vec2) | release

// A blade remembers the last spot that it cut, and whether this stroke has made its one slit. An
// appliance remembers where its head is from the pointer.
pub type Grip =
  | jar(JarNumber)
  | strand(Strand)
  | blade(Spot?, has_slit: Bool)
  | appliance(Kind, offset: Vec2)
  | lamplight

// Where the pointer went down, and the photograph that Move went down on, if any.
data Tap { at: Vec2, photo: Size? = none }

// A press is a `tap` until the pointer is up, or has moved far enough for a drag.
pub type Hand {
  pub readonly tool: Tool = :move,
  pub readonly at: Vec2? = none,
  pub readonly grip: Grip? = none,
  tap: Tap? = none,
}

pub fn Hand.new() -> Hand { Hand {} }

// `photo_count` is how many photographs hang on the board. Returns the one that this opens, if any.
pub fn Hand.apply(
  edit self,
  gesture: Gesture,
  edit world: World,
  photo_count: PhotoCount,
) -> Size? {
  match gesture {
    :pick_up(tool) => @pick_up(tool, edit world)
    :switch(kind) => world.air.switch(kind)
    :press(at) => @press(at, edit world, photo_count)
    :move(at) => @move(at, edit world)
    :release => return @release(edit world)
  }

  none
}

pub fn Hand.pick_up(edit self, tool: Tool, edit world: World) {
  _ = @release(edit world)
  @tool = tool
}

// The rest of this tap or drag does nothing. The table is left as it is, so nothing is put down.
pub fn Hand.empty(edit self) { (@grip, @tap) = (none, none) }

// What a press would reach now, for the cursor, the dotted line or the dropper to show. This is
// asked at every frame, so it doesn't look where nothing would be shown.
pub fn Hand.aim(self, world: World, photo_count: PhotoCount) -> Target? {
  at = try @at
  is_shown = match @tool {
    :move | :knife => @grip is none
    :lens => false
    :red | :yellow | :blue | :water => not sight.is_too_high_to_drip(at)
  }

  if is_shown { sight.target(@tool, world, photo_count, at) } else { none }
}

pub fn Hand.lens_at(self) -> Vec2? {
  if @tool == :lens and @grip is none { @at } else { none }
}

fn Hand.press(edit self, at: Vec2, edit world: World, photo_count: PhotoCount) {
  _ = @release(edit world)
  (@at, @tap) = (at, Tap { at })
  match sight.target(@tool, world, photo_count, at) {
    some(:head(kind)) => @grip = :appliance(kind, world.air.appliance(kind).head - at)
    some(:jar(number)) => @grip = :jar(number)
    some(:strand(strand)) => @grip = :strand(strand)
    some(:photo(number, beside)) => {
      @tap = Tap { at, photo: number }
      if beside is some(strand) { @grip = :strand(strand) }
    }
    some(:bloom) => if world.air.lamp.is_on {
      @grip = :lamplight
      world.air.lamp.target = at
    }
    some(:seam(seam)) => knife.slit(edit world, seam)
    some(:drip(jar)) => world.squeeze_dropper(jar, dye_in(@tool))
    none => if @tool == :knife {
      @grip = :blade(knife.stroke(edit world, at, at, none), false)
    }
  }
}

fn Hand.move(edit self, at: Vec2, edit world: World) {
  from = @tap?.at else @at else at
  @at = at
  if @tap is not none and (at - from).length() < least_drag { return }
  @tap = none
  grip = @grip else return
  match grip {
    :jar(number) => world.jars[number].carry_to(at.x)
    :strand(strand) => world.move_strand(strand, :in_air(at))
    :blade(latest, has_slit) => {
      crossed = if has_slit { none } else { knife.seam_along(world, from, at) }
      if crossed is some(seam) { knife.slit(edit world, seam) }
      @grip = :blade(knife.stroke(edit world, from, at, latest), has_slit or crossed is not none)
    }
    :appliance(kind, offset) => {
      world.move_appliance(kind, at + offset)
      world.air.appliance(kind).target = none
      world.air.appliance(kind).is_on = true
    }
    :lamplight => if world.air.lamp.is_on and sight.is_on_bloom(world, at) {
      world.air.lamp.target = at
    }
  }
}

// Empties the hand, and finishes its tap or drag. Returns the photograph that was tapped, if any.
fn Hand.release(edit self, edit world: World) -> Size? {
  (grip, tap) = (@grip, @tap)
  @empty()
  match (grip, tap) {
    (_, some(Tap { photo: some(number), .. })) => return number
    (some(:appliance(kind, _)), some(_)) => world.air.switch(kind)

    // A tap has moved nothing, so it puts nothing down, even what was in hand at a past moment.
    (some(:jar(number)), none) => jars.put_down(edit world.jars, number)
    (some(:strand(strand)), none) => world.put_down_strand(strand)
    else => {}
  }

  none
}

// Any photograph that it's tapping is one of this many.
pub spec fn Hand.taps_only_among(self, photo_count: Int) -> Bool {
  if @tap is some(tap) and tap.photo is some(number) { number < photo_count }
}
