import shading { vec2 }
import ./jars { Place }
import ./ledger { Tally }
import ./pupil { drag, make }
import ./sap { Dye }
import ./toolbox { Tool }

// These three set up the table directly, which only this file may do.
pub fn with_veins_in(places: [Place; 6]) -> Classroom { Classroom { world: World(1, places) } }

pub fn stand_in_fourth_jar(edit classroom: Classroom) {
  classroom.world.move_strand(stem.Strand { first: 0, last: 5 }, :in_jar(3))
}

pub fn drip_in_fourth_jar(edit classroom: Classroom, dye: Dye, drops: Int) {
  for _ in 0..drops { classroom.world.squeeze_dropper(3, dye) }
}

test "the board says so when a strand has drunk its jar dry" {
  set_time_limit(2m)
  var classroom = with_veins_in([1; 6])
  while classroom.world.plumbing.jars[1].water > 0 { classroom.step() }
  expect classroom.advice().starts_with("A jar has run dry!")
  expect ledger.tally(classroom.world, :red)
    == Tally { dye: :red, in_jars: 400, in_flower: 500, added: 900 }
}

test "the board warns of a strand that's left in the air" {
  var classroom = Classroom()
  classroom.world.move_strand(stem.Strand { first: 0, last: 1 }, :in_air(vec2(-20, 68)))
  expect classroom.advice().starts_with("A strand can't drink in the air.")
}

test "the warning of a strand in the air shows only with Move" {
  var classroom = Classroom()
  drag(edit classroom, vec2(-12, 70), vec2(-25, 66))
  expect classroom.advice().starts_with("A strand can't drink in the air.")
  make(edit classroom, [:pick_up(:knife)])
  expect classroom.advice() == Tool.knife.hint
  make(edit classroom, [:pick_up(:move)])
  expect classroom.advice().starts_with("A strand can't drink in the air.")
}
