// The tools on the toolbar. Each color, and Water, is the dropper with that in it.
import ./sap { Dye }

pub table Tool | hint: Str {
  move         | "Drag a jar or a strand to change what the flower drinks. Drag the fan or the lamp to make it thirstier."
  knife        | "Tap a strand to slit it in two. Or cut a petal: dye may find a way around, but cut tips dry up."
  lens         | "Hold the glass over a petal. Cells that are drying out pull water from their neighbors."
  red          | "Tap a jar to add a drop of red. What does it make with yellow?"
  yellow       | "Tap a jar to add a drop of yellow. What does it make with blue?"
  blue         | "Tap a jar to add a drop of blue. What does it make with red?"
  water        | "Tap a jar to top it up with clear water."
}

pub table dye_in(tool: Tool) -> Dye? {
  :red    => :red
  :yellow => :yellow
  :blue   => :blue
  else    => none
}
