// The buttons along the table's edge.
import icons { Icon }
import ./game
import ./hand { Tool }

table icon_of(tool: Tool) -> icons.Drawing {
  :move                    => icons.hand
  :knife                   => icons.slice
  :red or :yellow or :blue => icons.droplet
  :water                   => icons.glass_water
}

pub view Toolbar() {
  <div class="toolbar">
    <div role="group" aria-label="Tools">
      for tool in Tool.all {
        <ToolButton
          icon={icon_of(tool)}
          label={tool.label}
          class="tool-{tool.name}"
          aria-pressed={game.tool == tool}
          on.click={game.choose(tool)}
        />
      }
    </div>
    <div role="group" aria-label="Switches">
      <ToolButton
        icon={icons.fan}
        label="Fan"
        aria-pressed={game.switched_on.has(:fan)}
        on.click={game.send(:switch(:fan))}
      />
      <ToolButton
        icon={icons.lamp_desk}
        label="Lamp"
        aria-pressed={game.switched_on.has(:lamp)}
        on.click={game.send(:switch(:lamp))}
      />
    </div>
  </div>
}

view ToolButton(icon: icons.Drawing, label: Str, ...button) {
  <button type="button" ...><Icon name={icon}/>{label}</button>
}
