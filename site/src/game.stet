// Runs the world: takes in the page's input, steps it 60 times a second, and draws each frame.
import browser
import gpu
import graphics
import widgets/toasts
import ./air { Kind }
import ./drawing
import ./hand { Gesture, Hand, Tool, grip_at }
import ./ledger { Tally }
import ./room { step_seconds }
import ./sap { Dye }
import ./world { World }

pub type Cursor = arrow | grab | grabbing | crosshair

pub var has_gpu: Bool? = none
pub var tool = Tool.move
pub var advice = ""
pub var tallies: List<Tally> = []
pub var switched_on: List<Kind> = []
pub var cursor = Cursor.arrow

var screen: HTMLCanvasElement? = none

// The world belongs to the task that plays it, so input waits here for the next frame.
var gestures: List<Gesture> = []

pub fn draw_on(canvas: HTMLCanvasElement) { @screen = canvas }

pub fn send(gesture: Gesture) { @gestures.push(gesture) }

pub fn choose(chosen: Tool) {
  @tool = chosen
  send(:pick_up(chosen))
}

// A browser may take its GPU away, as after a long sleep, and then have none for a while.
task find_gpu {
  loop {
    @has_gpu = await gpu.start()
    if @has_gpu == true {
      await gpu.lost()
      @has_gpu = none
    }

    await sleep(2s)
  }
}

// The world keeps nothing on the GPU, so it just waits while there isn't one.
task play {
  var world = World(1), hand = Hand()
  var last_frame = await Window.next_frame(), unspent = step_seconds / 4
  loop {
    now = await Window.next_frame()

    // Steps are all the same length. A hidden tab gets no frames, so the gap is limited.
    unspent = min(unspent + F32(now - last_frame) / 1000, 6.25 * step_seconds)
    last_frame = now
    canvas = @screen else continue
    if @has_gpu != true { continue }

    graphics.resize_to_display(canvas)
    world.resize(F32(max(canvas.width, 1)) / F32(max(canvas.height, 1)))
    for gesture in replace(edit @gestures, []) {
      hand.apply(gesture, edit world) catch refusal { toasts.show(refusal.message) }
    }

    while unspent >= step_seconds {
      world.step()
      unspent -= step_seconds
    }

    report(world, hand)
    drawing.draw(world, hand, canvas)
  }
}

// Copies what the page's own elements show into vars.
fn report(world: World, hand: Hand) {
  @cursor = cursor_for(hand, world)
  @advice = advice_for(hand, world)
  @switched_on = Kind.all.filter(kind => world.air.appliance(kind).is_on)
  @tallies = Dye.all.map(dye => ledger.tally(world.plumbing, dye))
}

fn advice_for(hand: Hand, world: World) -> Text {
  if world.has_drunk_a_jar_dry() {
    return "A jar has run dry! Choose Water, and tap the jar to fill it."
  }

  hand.tool.hint
}

fn cursor_for(hand: Hand, world: World) -> Cursor {
  if hand.tool != :move { return :crosshair }
  if hand.grip is not none { return :grabbing }
  if hand.at is some(at) and grip_at(world, at) is not none { :grab } else { :arrow }
}

test "the board says so when a strand has drunk its jar dry" {
  set_time_limit(2m)
  var world = World(1, [1; 6])
  expect advice_for(Hand(), world).starts_with("Drag a jar")
  while world.plumbing.jars[1].water > 0 { world.step() }
  expect advice_for(Hand(), world).starts_with("A jar has run dry!")
  expect ledger.tally(world.plumbing, :red)
    == Tally { dye: :red, in_jars: 400, in_flower: 500, added: 900 }
}
