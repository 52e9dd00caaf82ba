// Helpers with which a test acts on a classroom, without the page. Places are in the room's units.
import shading { Vec2 }
import ./classroom { Classroom }
import ./hand { Gesture }

// It's paused, with a whole stem in the clear jar and the knife in hand.
pub fn with_new_flower() -> Classroom {
  var classroom = Classroom()
  classroom.apply(:switch_pause)
  classroom.apply(:new_flower)
  classroom
}

pub fn make(edit classroom: Classroom, gestures: [Gesture]) {
  for gesture in gestures { classroom.apply(:gesture(gesture)) }
}

pub fn tap(edit classroom: Classroom, at: Vec2) { make(edit classroom, [:press(at), :release]) }

pub fn drag(edit classroom: Classroom, from: Vec2, to: Vec2) {
  make(edit classroom, [:press(from), :move(to), :release])
}

pub fn run(edit classroom: Classroom, steps: Int) {
  for _ in 0..steps { classroom.step() }
}

// Lets the clock run until it gets to this second.
pub fn run_to(edit classroom: Classroom, second: Int) {
  if classroom.is_paused { classroom.apply(:switch_pause) }
  run(edit classroom, second * 60 - classroom.world.steps)
}
