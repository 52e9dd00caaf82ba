// What the board says under its title.
import ./classroom { Classroom }

// The most pressing thing comes first.
pub fn advice_for(classroom: Classroom) -> Text {
  (world, tool) = (classroom.world, classroom.hand.tool)
  if world.has_drunk_a_jar_dry() {
    return "A jar has run dry! Choose Water, and tap the jar to fill it."
  }

  if classroom.experiment is some(experiment) and experiment.latest_cue(world.steps) is some(cue) {
    return cue.caption
  }

  if tool == :move and world.tips.any(tip => tip.rest is :in_air(_)) {
    return "A strand can't drink in the air. Drop it in a jar, or its petals will droop."
  }

  if classroom.is_in_the_past() {
    return "Paused in the past. Press Pause or P to go on from here, and forget what came later."
  }

  if classroom.is_paused {
    return "Paused. Every tool still works. Press Pause or P to go on."
  }

  if tool == :move and world.air.lamp.is_on {
    return "Tap or drag on the bloom to aim the lamp. Drag a jar or a strand to change what the flower drinks."
  }

  tool.hint
}
