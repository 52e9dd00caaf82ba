// The terms of the classroom's claims. In each, `was` is the classroom before the input. They're
// written apart from the code that they check, and none of them is ever run.
part of classroom

// ## A gesture

// It never heals a cut, or changes what a cell holds.
spec fn Classroom.keeps_cuts_and_cells_of(self, was: Classroom) -> Bool {
  @world.plumbing.keeps_cuts_of(was.world.plumbing)
    and @world.plumbing.cells == was.world.plumbing.cells
}

// Nor does it move the clock, or change how much the flower has drunk.
spec fn Classroom.keeps_clock_of(self, was: Classroom) -> Bool {
  @world.steps == was.world.steps
    and water_drunk(@world.plumbing) == water_drunk(was.world.plumbing)
}

// Only a press with the dropper adds anything, and then just one drop of the dye that's in it.
spec fn Classroom.adds_only_by_dropper(
  self,
  gesture: Gesture,
  has_succeeded: Bool,
  was: Classroom,
) -> Bool {
  @world.plumbing.is_only_cut_since(was.world.plumbing)
    or (has_succeeded
      and gesture is :press(_)
      and @hand.tool is :red | :yellow | :blue | :water
      and has_gained(@world.plumbing.added, was.world.plumbing.added, dye_in(@hand.tool)))
}

// One that opens a photograph changes nothing on the table, and forgets no moment.
spec fn Classroom.opens_photos_harmlessly(self, was: Classroom) -> Bool {
  if not identical(@opened, was.opened) {
    identical(self, Classroom { ..was, hand: @hand, opened: @opened })
  }
}

// Only one that's made during a pause sets anything moving there.
spec fn Classroom.nudges_only_if_paused(self, was: Classroom) -> Bool {
  if not was.is_paused { @nudges == was.nudges }
}

// ## Pausing, going back and photographing

// Going back shows that second as it was kept, and loses neither the present nor any other.
spec fn Classroom.has_gone_to(self, second: Int, was: Classroom) -> Bool {
  @is_paused
    and identical(@history, was.history)
    and identical(@present_plumbing(), was.present_plumbing())
    and if was.history.at(max(second, was.history.first)) is some(kept) {
      @world.is_a_view_of(kept)
    } else {
      @present is none
    }
}

spec fn Classroom.present_plumbing(self) -> Plumbing {
  if @present is some(present) { present.plumbing } else { @world.plumbing }
}

// Pausing, unpausing in the present and photographing leave all that the clock goes on from.
spec fn Classroom.has_only_watched(self, was: Classroom) -> Bool {
  identical(self, Classroom { ..was, is_paused: @is_paused, photos: @photos, opened: @opened })
}

// Unpausing in the past goes on from just that flower and what was in its jars.
spec fn Classroom.goes_on_from(self, was: Classroom) -> Bool {
  @present is none
    and @world.steps == was.world.steps
    and identical(@world.plumbing, was.world.plumbing)
}

// No input alters a second that's kept, and only starting over forgets an earlier one.
spec fn Classroom.keeps_past_of(self, was: Classroom) -> Bool {
  @history.first == was.history.first and @history.is_part_of(was.history)
}

// ## Starting over

spec fn Input.starts_over(self) -> Bool { self is :new_flower | :same_jars | :start(_) }

spec fn Classroom.has_no_past(self) -> Bool { @history.end() == 0 and @world.steps == 0 }

// Every new flower is white and uncut, and stands in the fourth place among full, still jars.
spec fn Classroom.has_fresh_flower(self) -> Bool {
  @world.plumbing.is_white()
    and @world.plumbing.is_uncut()
    and every tip in @world.tips { tip.rest == :in_jar(3) }
    and every jar in @world.plumbing.jars { jar.water == jars.capacity }
    and every jar in @world.jars { identical(jar, jars.standing_jar(jar.place)) }
}

// New flower and Show me bring the usual jars, in their usual order.
spec fn Classroom.has_usual_jars(self) -> Bool {
  every number, mix in Mix.all {
    @world.jars[number].place == number
      and @world.plumbing.jars[number] == Sap { ..mix.dye(), water: jars.capacity }
  }
}

// With Same jars, each holds just the dye that it was given.
spec fn Classroom.has_mixtures_of(self, was: Classroom) -> Bool {
  every number, given in was.world.plumbing.given {
    @world.plumbing.jars[number] == Sap { ..given, water: jars.capacity }
  }
}

// Only a jar in hand changes their order.
spec fn Classroom.keeps_places_of(self, was: Classroom) -> Bool {
  if every jar in was.world.jars { jar.carried_to is none } {
    every number, jar in was.world.jars { @world.jars[number].place == jar.place }
  }
}

// No total on the board changes, and no jar loses any of the dye that's in it.
spec fn Classroom.keeps_dye_of(self, was: Classroom) -> Bool {
  every dye: Dye {
    @world.plumbing.added.amount_of(dye) == was.world.plumbing.added.amount_of(dye)
  }
    and every number, held in was.world.plumbing.jars {
      held.has_no_more_dye_than(@world.plumbing.jars[number])
    }
}

// ## A step of the clock

spec fn Classroom.is_at_a_cue(self) -> Bool {
  @experiment is some(experiment)
    and any cue in experiments.cues(experiment) { cue.second * steps_per_second == @world.steps }
}
