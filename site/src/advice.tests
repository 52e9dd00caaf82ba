import shading { vec2 }
import ./classroom { with_veins_in }
import ./ledger { Tally }
import ./pupil { drag, perform }
import ./toolbox { Tool }

test "the board says so when a strand has drunk its jar dry" {
  set_time_limit(2m)
  var classroom = with_veins_in([1; 6])
  while classroom.world.plumbing.jars[1].water > 0 { classroom.step() }
  expect advice_for(classroom).starts_with("A jar has run dry!")
  expect ledger.tally(classroom.world, :red)
    == Tally { dye: :red, in_jars: 400, in_flower: 500, added: 900 }
}

test "the board warns of a strand that's left in the air" {
  var classroom = Classroom()
  drag(edit classroom, vec2(-12, 70), vec2(-20, 68))
  expect advice_for(classroom).starts_with("A strand can't drink in the air.")
}

test "the warning of a strand in the air shows only with Move" {
  var classroom = Classroom()
  drag(edit classroom, vec2(-12, 70), vec2(-25, 66))
  expect advice_for(classroom).starts_with("A strand can't drink in the air.")
  perform(edit classroom, [:pick_up(:knife)])
  expect advice_for(classroom) == Tool.knife.hint
  perform(edit classroom, [:pick_up(:move)])
  expect advice_for(classroom).starts_with("A strand can't drink in the air.")
}

test "the board says how to aim the lamp, unless it has something more pressing to say" {
  var classroom = Classroom()
  perform(edit classroom, [:switch(:lamp)])
  expect advice_for(classroom).starts_with("Tap or drag on the bloom to aim the lamp.")
  perform(edit classroom, [:pick_up(:lens)])
  expect advice_for(classroom) == Tool.lens.hint
  perform(edit classroom, [:pick_up(:move), :switch(:lamp)])
  expect advice_for(classroom) == Tool.move.hint
  perform(edit classroom, [:switch(:lamp), :press(vec2(-2, 73)), :move(vec2(-30, 65)), :release])
  expect advice_for(classroom).starts_with("A strand can't drink in the air.")
  classroom.apply(:start(:sunset))
  perform(edit classroom, [:switch(:lamp)])
  expect advice_for(classroom).starts_with("Start with red.")
}

test "the board says that it's paused, unless it has something more pressing to say" {
  var classroom = Classroom()
  classroom.apply(:switch_pause)
  perform(edit classroom, [:switch(:lamp), :pick_up(each(Tool.all))])
  expect advice_for(classroom).starts_with("Paused.")
  perform(edit classroom, [:pick_up(:move)])
  drag(edit classroom, vec2(-2, 73), vec2(-30, 65))
  expect advice_for(classroom).starts_with("A strand can't drink in the air.")
  classroom.apply(:start(:sunset))
  classroom.apply(:switch_pause)
  expect classroom.is_paused and advice_for(classroom).starts_with("Start with red.")
}
