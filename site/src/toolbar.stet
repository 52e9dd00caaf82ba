// The buttons along the table's edge.
import icons { Icon }
import widgets/menus
import ./experiments { Experiment }
import ./game
import ./hand { Tool }

table icon_of(tool: Tool) -> icons.Drawing {
  :move                    => icons.hand
  :knife                   => icons.slice
  :red or :yellow or :blue => icons.droplet
  :water                   => icons.glass_water
}

pub view Toolbar() {
  <div class="toolbar">
    <div role="group" aria-label="Tools">
      for tool in Tool.all {
        <ToolButton
          icon={icon_of(tool)}
          label={tool.label}
          class="tool-{tool.name}"
          aria-pressed={game.tool == tool}
          on.click={game.make(:pick_up(tool))}
        />
      }
    </div>
    <div role="group" aria-label="Switches">
      <ToolButton
        icon={icons.fan}
        label="Fan"
        aria-pressed={game.switched_on.has(:fan)}
        on.click={game.make(:switch(:fan))}
      />
      <ToolButton
        icon={icons.lamp_desk}
        label="Lamp"
        aria-pressed={game.switched_on.has(:lamp)}
        on.click={game.make(:switch(:lamp))}
      />
      <ToolButton
        icon={icons.fast_forward}
        label="Faster"
        aria-pressed={game.is_hurried}
        on.click={game.switch_speed()}
      />
    </div>
    <div role="group" aria-label="Start over">
      <ExperimentMenu/>
      <ToolButton icon={icons.flower_2} label="New flower" on.click={game.send(:new_flower)}/>
    </div>
  </div>
}

view ExperimentMenu() {
  <menus.Menu>
    view label() { <Icon name={icons.flask_conical}/> "Show me" }
    for experiment in Experiment.all {
      <menus.MenuItem on.click={game.send(:start(experiment))}>{experiment.label}</menus.MenuItem>
    }
  </menus.Menu>
}

view ToolButton(icon: icons.Drawing, label: Str, ...button) {
  <button type="button" ...><Icon name={icon}/>{label}</button>
}
