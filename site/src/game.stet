// Runs the world: takes in the page's input, steps it 60 times a second, and draws each frame.
import browser
import gpu
import graphics
import widgets/toasts
import ./drawing
import ./hand { Gesture, Hand, Tool, grip_at }
import ./room { step_seconds }
import ./world { World }

pub type Cursor = arrow | grab | grabbing | crosshair

pub var has_gpu: Bool? = none
pub var tool = Tool.move
pub var cursor = Cursor.arrow

var screen: HTMLCanvasElement? = none

// The world belongs to the task that plays it, so input waits here for the next frame.
var gestures: List<Gesture> = []

pub fn draw_on(canvas: HTMLCanvasElement) { @screen = canvas }

pub fn send(gesture: Gesture) { @gestures.push(gesture) }

pub fn choose(chosen: Tool) {
  @tool = chosen
  send(:pick_up(chosen))
}

// A browser may take its GPU away, as after a long sleep, and then have none for a while.
task find_gpu {
  loop {
    @has_gpu = await gpu.start()
    if @has_gpu == true {
      await gpu.lost()
      @has_gpu = none
    }

    await sleep(2s)
  }
}

// The world keeps nothing on the GPU, so it just waits while there isn't one.
task play {
  var world = World(1), hand = Hand()
  var last_frame = await Window.next_frame(), unspent = step_seconds / 4
  loop {
    now = await Window.next_frame()

    // Steps are all the same length. A hidden tab gets no frames, so the gap is limited.
    unspent = min(unspent + F32(now - last_frame) / 1000, 6.25 * step_seconds)
    last_frame = now
    canvas = @screen else continue
    if @has_gpu != true { continue }

    for gesture in replace(edit @gestures, []) {
      hand.apply(gesture, edit world) catch refusal { toasts.show(refusal.message) }
    }

    while unspent >= step_seconds {
      world.step()
      unspent -= step_seconds
    }

    @cursor = cursor_for(hand, world)
    graphics.resize_to_display(canvas)
    drawing.draw(world, hand, canvas)
  }
}

fn cursor_for(hand: Hand, world: World) -> Cursor {
  if hand.tool != :move { return :crosshair }
  if hand.grip is not none { return :grabbing }
  if hand.at is some(at) and grip_at(world, at) is not none { :grab } else { :arrow }
}
