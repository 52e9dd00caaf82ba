// What the slider shows of the past.
import ./classroom { Classroom }
import ./room { steps_per_second }

// It has a stop for each second from `first`, and the `last` one is the present. `age` is what the
// clock says there, which is a second less if the present is partway through one.
pub data Slider { first: Int = 0, at: Int = 0, last: Int = 0, age: Int = 0 }

pub fn Slider.of(classroom: Classroom) -> Slider {
  claim result.first <= result.at <= result.last

  Slider {
    first: classroom.history.first,
    at: classroom.world.steps.ceil_div(steps_per_second),
    last: classroom.history.end(),
    age: classroom.present_steps() / steps_per_second,
  }
}
