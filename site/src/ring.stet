// A ring on the picture, which does from the keyboard whatever a pointer does.
import shading { Vec2, vec2 }
import ./game

// How far an arrow key moves it, in the room's units.
const stride: F32 = 2

table way_of(key: Str) -> Vec2? {
  "ArrowLeft"  => vec2(-1, 0)
  "ArrowRight" => vec2(1, 0)
  "ArrowUp"    => vec2(0, -1)
  "ArrowDown"  => vec2(0, 1)
  else         => none
}

pub view Ring() {
  var aim = vec2(0, 70)
  var is_pressed = false
  live at = @aim.max(game.shown.top_left).min(game.shown.top_left + game.shown.size)
  live percent = (@at - game.shown.top_left) / game.shown.size * 100

  fn steer(event: KeyEvent) {
    if event.alt or event.ctrl or event.meta { return }
    if way_of(event.key) is some(way) {
      @aim = @at + way * stride
      game.send_gesture(:move(@at))
    } else if event.key == " " and not @is_pressed {
      @is_pressed = true
      game.send_gesture(:press(@at))
    }
  }

  fn release() {
    if replace(edit @is_pressed, false) { game.send_gesture(:release) }
  }

  <div
    class="ring"
    role="application"
    tabindex="0"
    aria-label="Pointer"
    aria-describedby="ring-help"
    style.left="{@percent.x}%"
    style.top="{@percent.y}%"
    on.focus={game.send_gesture(:move(@at))}
    on.keydown={steer(event)}
    on.keyup={if event.key == " " { release() }}
    on.blur={release()}
  ></div>
  <p id="ring-help" class="ring-help">
    "Arrow keys move the ring. Space taps, or hold it to drag."
  </p>
}
