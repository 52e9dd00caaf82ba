// The page, which shows the world and passes the pointer to it.
// A panic would end the task that runs the world, so every guard in the page has to be proved.
must only panic explicitly

import browser
import shading { Vec2, vec2 }
import widgets/shortcuts
import widgets/toasts
import widgets/tooltips
import ./board { Ledger, Lesson }
import ./classroom { Classroom }
import ./commands
import ./comparison { Comparison }
import ./flower
import ./game
import ./plumbing { Plumbing }
import ./ring { Ring }
import ./room
import ./toolbar { Toolbar }
import ./world { World }

// Nothing on the page draws on a jar, except through a vein's cut end.
claim never uses Plumbing.drink except [flower.step]

// Once a flower has been set out, only the dropper adds to its jars.
claim never uses Plumbing.pour except [World.new, World.squeeze_dropper]

// Only the classroom works out what part of the room the window shows. Whatever else needs that is
// told, since a second sum from another measure of the window could come out differently.
claim never uses room.view_for except [Classroom.resize]

view Page() {
  var listener = shortcuts.Listener()

  <main
    class="dark"
    on.keydown={
      if @listener.press(event, commands.all) is some(action) and not event.repeat {
        commands.run(action)
      }
    }
  >
    <div class="stage">
      <Picture/>
      <Lesson/>
      <Ledger/>
      <Ring/>
      if game.has_gpu == false { <p class="no-gpu">"This page needs WebGPU."</p> }
    </div>
    <Toolbar/>
    if not game.captions.is_empty() { <Comparison/> }
    <tooltips.Tooltips/>
    <toasts.ToastList/>
  </main>
}

view Picture() {
  // There's one hand, so while a finger is down, any others are ignored.
  var finger: Int? = none

  fn press(event: PointerEvent) {
    if event.button != 0 or is_another_finger(event) { return }
    @finger = event.id
    game.send_gesture(:press(place_of(event)))
  }

  fn release(event: PointerEvent) {
    if is_another_finger(event) { return }
    @finger = none
    game.send_gesture(:release)
  }

  fn is_another_finger(event: PointerEvent) -> Bool { @finger is some(id) and id != event.id }

  <canvas
    class="cursor-{game.cursor.name}"
    role="img"
    aria-label="A white carnation, whose stem is split between jars of dye"
    on.mount={game.draw_on(element)}
    on.pointerdown={press(event)}
    on.pointermove={if not is_another_finger(event) { game.send_gesture(:move(place_of(event))) }}
    on.pointerup={release(event)}
    on.pointercancel={release(event)}
  ></canvas>
}

// The canvas is filled by the part of the room that was last drawn.
fn place_of(event: PointerEvent) -> Vec2 {
  size = vec2(F32(event.width), F32(event.height)).max(vec2(1, 1))
  game.shown.top_left + vec2(F32(event.x), F32(event.y)) / size * game.shown.size
}
