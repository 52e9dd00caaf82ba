// The classroom: a chalkboard, and the table in front of it. Places are measured from the top of
// the flower, with y running down to 100 at the table's front edge.
import shading { Camera2d, Rgb, Vec2, abs, exp, noise, rgb, sin, smoothstep, vec2 }
import ./shapes { coverage }

// The back edge of the table, and the line along which things stand on it.
const table_top: F32 = 88
pub const standing_y: F32 = 95.5

pub const steps_per_second = 60
pub const step_seconds: F32 = 1 / F32(steps_per_second)

// What every shader needs to know about this frame. `pixel` is a pixel's size in the room's units.
pub data Scene { view: Camera2d, pixel: F32, time: F32, shows_cells: Bool = false }

// The part of the room that a window of this width over height shows. A narrow window has no space
// for writing beside the flower, so it shows more of the board above.
pub fn view_for(aspect: F32) -> Camera2d {
  height = if aspect >= 1.45 { 100 } else { max(124, 82 / aspect) }
  Camera2d {
    top_left: vec2(height * aspect / -2, 100 - height),
    size: vec2(height * aspect, height),
  }
}

// This stands in until the window has been measured.
pub const first_view = view_for(1.6)

pub fn backdrop(at: Vec2, scene: Scene) -> Rgb {
  daylight = 0.55 + 0.75 * exp(-((at - vec2(-6, 45)) / vec2(70, 75)).length_squared())
  chalkboard(at).mix(table(at), coverage(table_top - at.y, scene.pixel)) * daylight
}

// Years of wiping have left broad arcs of chalk dust.
fn chalkboard(at: Vec2) -> Rgb {
  sweep = at.y + sin(at.x * 0.045 + noise(at * 0.02) * 5) * 11
  wiped =
    noise(vec2(at.x * 0.03, sweep * 0.09)) * (0.7 + 0.3 * noise(vec2(at.x * 0.05, sweep * 1.3)))
  dust = wiped * wiped * 0.022 + noise(at * 4) * 0.003
  (rgb(0.012, 0.04, 0.042) + dust) * (1 - 0.55 * smoothstep(table_top - 9, table_top, at.y))
}

fn table(at: Vec2) -> Rgb {
  depth = at.y - table_top
  grain = noise(vec2(at.x * 0.035, depth * 1.5 + noise(at * vec2(0.04, 0.3)) * 3))
  fibers = noise(vec2(at.x * 0.3, depth * 7))
  wood = rgb(0.42, 0.24, 0.11).mix(rgb(0.6, 0.39, 0.2), grain * 0.7 + fibers * 0.3)
  wood * (0.6 + 0.4 * smoothstep(0, 9, depth) + 0.3 * smoothstep(0.5, 0, abs(depth)))
}
