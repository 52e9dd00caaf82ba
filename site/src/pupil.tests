// Helpers with which a test acts on a classroom, without the page. Places are in the room's units.
import shading { Vec2 }
import ./classroom { Classroom }
import ./hand { Gesture }
import ./ledger
import ./sap { Dye }

// It's paused, with a whole stem in the clear jar and the knife in hand.
pub fn with_new_flower() -> Classroom {
  var classroom = Classroom()
  classroom.apply(:switch_pause)
  classroom.apply(:new_flower)
  classroom
}

pub fn perform(edit classroom: Classroom, gestures: [Gesture]) {
  for gesture in gestures { classroom.apply(:gesture(gesture)) }
}

pub fn tap(edit classroom: Classroom, at: Vec2) { perform(edit classroom, [:press(at), :release]) }

pub fn drag(edit classroom: Classroom, from: Vec2, to: Vec2) {
  perform(edit classroom, [:press(from), :move(to), :release])
}

// These two let time go by, and leave Pause as it is.
pub fn run_steps(edit classroom: Classroom, steps: Int) {
  for _ in 0..steps { classroom.step() }
}

pub fn run_seconds(edit classroom: Classroom, seconds: Int) {
  run_steps(edit classroom, seconds * 60)
}

// Switches Pause off, and lets the clock run until it gets to this second.
pub fn run_to(edit classroom: Classroom, second: Int) {
  if classroom.is_paused { classroom.apply(:switch_pause) }
  run_steps(edit classroom, second * 60 - classroom.world.steps)
}

// The board's total for a dye, in drops.
pub fn total_of(classroom: Classroom, dye: Dye) -> Int {
  ledger.tally(classroom.world, dye).added / 100
}

pub fn totals(classroom: Classroom) -> List<Int> { Dye.all.map(dye => total_of(classroom, dye)) }
