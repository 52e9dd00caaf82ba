// Turns the time between frames into steps, which are all the same length.
import ./room { step_seconds }

const hurried_speed = 4

// A hidden tab gets no frames, and a slow machine mustn't fall ever further behind, so one frame
// takes only this many steps.
const most_steps: F32 = 6

// Frames come every step or every half step on most screens, but a little early or late. With no
// time in hand, that would give one frame no step and the next two, and the picture would judder.
// A quarter of a step is as far as can be from both, so the pace starts with that much in hand, and
// is left with it after a stall.
const spare_steps: F32 = 0.25

// `last_frame` is the browser's time, in milliseconds.
pub type Pace { last_frame: F64, unspent_seconds: F32 = spare_steps * step_seconds }

pub fn Pace.new(first_frame: F64) -> Pace { Pace { last_frame: first_frame } }

pub fn Pace.add_frame(edit self, now: F64, is_hurried: Bool) {
  elapsed = F32(now - @last_frame) / 1000 * (if is_hurried { hurried_speed } else { 1 })
  @unspent_seconds = min(@unspent_seconds + elapsed, (most_steps + spare_steps) * step_seconds)
  @last_frame = now
}

// Returns false if there isn't time for another.
pub fn Pace.spend_step(edit self) -> Bool {
  has_time = @unspent_seconds >= step_seconds
  if has_time { @unspent_seconds -= step_seconds }
  has_time
}
