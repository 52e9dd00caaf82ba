// Runs the classroom: takes in the page's input, steps it 60 times a second, and draws each frame.
import browser
import gpu
import graphics
import widgets/toasts
import ./advice { advice_for }
import ./air { Kind }
import ./classroom { Classroom, Input }
import ./clock { Reading }
import ./drawing
import ./hand { Gesture, Hand }
import ./ledger { Tally }
import ./pace { Pace }
import ./photo_drawing { Prints }
import ./photos { Caption }
import ./room
import ./sap { Dye }
import ./sight { Target }
import ./timeline { Slider }
import ./toolbox { Tool }

pub type Cursor = arrow | grab | grabbing | crosshair | pointer

pub var has_gpu: Bool? = none
pub var is_hurried = false

// These are copied from the classroom at each frame, for the page's elements to show.
pub var tool = Tool.move
pub var lesson = ""
pub var is_paused = false
pub var slider = Slider {}
pub var reading = Reading {}
pub var tallies: List<Tally> = []
pub var switched_on: List<Kind> = []
pub var captions: List<Caption> = []
pub var cursor = Cursor.arrow
pub var shown = room.first_view

var screen: HTMLCanvasElement? = none
var gpus_lost = 0

// The canvas for each photograph that's open.
var easels = Map<Int, HTMLCanvasElement>()

// The classroom belongs to the task that plays it, so input waits here for the next frame.
var inputs: List<Input> = []

pub fn draw_on(canvas: HTMLCanvasElement) { @screen = canvas }

pub fn enlarge_on(number: Int, canvas: HTMLCanvasElement) { @easels[number] = canvas }

// This doesn't wait for a frame, so it works even while there's no GPU.
pub fn close_photos() {
  (@captions, @easels) = ([], Map())
  @inputs.push(:close_photos)
}

pub fn send(input: Input) {
  if @has_gpu != false { @inputs.push(input) }
}

pub fn send_gesture(gesture: Gesture) { send(:gesture(gesture)) }

// The thumb moves at once, so that a second key in the same frame goes on from there.
pub fn go_to(second: Int) {
  @slider.at = second
  send(:go_to(second))
}

pub fn switch_speed() { @is_hurried = not @is_hurried }

// A browser may take its GPU away, as after a long sleep, and then have none for a while.
task find_gpu {
  loop {
    @has_gpu = await gpu.start()
    if @has_gpu == true {
      // Input is dropped while there's no GPU, and that may have included the end of a drag.
      send_gesture(:release)
      await gpu.lost()
      @has_gpu = none
      @gpus_lost += 1
    }

    await sleep(2s)
  }
}

// The classroom keeps nothing on the GPU, so it just waits while there isn't one.
task play {
  var classroom = Classroom(), prints = Prints()
  var pacing = Pace(await Window.next_frame())
  loop {
    now = await Window.next_frame()
    pacing.add_frame(now, @is_hurried)
    canvas = @screen else continue
    if @has_gpu != true { continue }

    apply_inputs(edit classroom)
    fit_to_window(edit classroom, canvas)
    while pacing.spend_step() { classroom.step() }
    prints.keep_up_with(classroom.photos, @gpus_lost)
    show(classroom, prints, canvas)
  }
}

fn apply_inputs(edit classroom: Classroom) {
  for input in replace(edit @inputs, []) {
    classroom.apply(input) catch refusal { toasts.show(refusal.message) }
  }
}

fn fit_to_window(edit classroom: Classroom, canvas: HTMLCanvasElement) {
  graphics.resize_to_display(canvas)
  classroom.resize(F32(max(canvas.width, 1)) / F32(max(canvas.height, 1)))
}

// Brings the writing, the picture and any opened photographs up to date.
fn show(classroom: Classroom, prints: Prints, canvas: HTMLCanvasElement) {
  aim = classroom.aim()
  report(classroom, aim)
  drawing.draw(classroom.world, classroom.hand, aim, prints.textures, canvas)
  for number, photo in classroom.opened {
    if @easels.get(number) is some(easel) { photo_drawing.enlarge(photo, easel) }
  }
}

fn report(classroom: Classroom, aim: Target?) {
  world = classroom.world
  @shown = world.shown
  @tool = classroom.hand.tool
  @lesson = advice_for(classroom)
  @cursor = cursor_for(classroom.hand, aim)
  @switched_on = world.air.switched_on()
  @is_paused = classroom.is_paused
  @slider = Slider.of(classroom)
  @captions = classroom.opened.map(photo => photo.caption)
  @reading = clock.read(world)
  @tallies = Dye.all.map(dye => ledger.tally(world, dye))
}

fn cursor_for(hand: Hand, aim: Target?) -> Cursor {
  if hand.tool != :move { return :crosshair }
  if hand.grip is not none { return :grabbing }
  match aim {
    some(:head(_) | :jar(_) | :strand(_) | :photo(_, some(_))) => :grab
    some(:photo(_, none)) => :pointer
    else => :arrow
  }
}
