// The buttons along the table's edge.
import icons { Icon }
import widgets/menus
import widgets/shortcuts { Command }
import ./clock { as_time }
import ./commands { Action }
import ./experiments { Experiment }
import ./game

pub view Toolbar() {
  <div class="toolbar">
    <div class="time" role="group" aria-label="Time">
      <CommandButton command={commands.pause}/>
      <TimeSlider/>
      <CommandButton command={commands.photo}/>
    </div>
    <div role="group" aria-label="Tools">
      for command in commands.tools key command.label { <CommandButton command={command}/> }
    </div>
    <div role="group" aria-label="Switches">
      for command in commands.switches key command.label { <CommandButton command={command}/> }
    </div>
    <div role="group" aria-label="Start over">
      <ExperimentMenu/>
      <CommandButton command={commands.new_flower}/>
      <CommandButton command={commands.same_jars}/>
    </div>
  </div>
}

// With nothing to go back to it's only dimmed, since disabling it would take the focus away.
view TimeSlider() {
  <time>{as_time(game.slider.first)}</time>
  <input
    type="range"
    aria-label="Go back in time"
    aria-valuetext={
      if game.slider.at == game.slider.last { "The present" } else { as_time(game.slider.at) }
    }
    aria-disabled={game.slider.first == game.slider.last}
    min={game.slider.first}
    max={game.slider.last}
    value={game.slider.at}
    on.input={game.go_to(value)}
  />
  <time>{as_time(game.slider.age)}</time>
}

view ExperimentMenu() {
  <menus.Menu>
    view label() { <Icon name={icons.flask_conical}/> "Show me" }
    for experiment in Experiment.all {
      <menus.MenuItem on.click={game.send(:start(experiment))}>{experiment.label}</menus.MenuItem>
    }
  </menus.Menu>
}

view CommandButton(command: Command<Action>) {
  <button
    type="button"
    data-tool={if command.id is :pick_up(tool) { tool.name } else { none }}
    data-tip={command.label}
    data-tip-keys={command.keys.upper_ascii()}
    aria-pressed={commands.is_on(command.id)}
    on.click={commands.run(command.id)}
  >
    <Icon name={commands.icon_of(command.id)}/>
    {command.label}
  </button>
}
