// Helpers that set up a classroom's table directly, which only this file may do. The classroom's
// tests are filed by subject, in history.tests, pause.tests, photos.tests and the like.
import ./jars { Place }
import ./sap { Dye }

pub fn with_veins_in(places: [Place; 6]) -> Classroom { Classroom { world: World(1, places) } }

pub fn stand_in_fourth_jar(edit classroom: Classroom) {
  classroom.world.move_strand(stem.Strand { first: 0, last: 5 }, :in_jar(3))
}

pub fn drip_in_fourth_jar(edit classroom: Classroom, dye: Dye, drops: Int) {
  for _ in 0..drops { classroom.world.squeeze_dropper(3, dye) }
}
