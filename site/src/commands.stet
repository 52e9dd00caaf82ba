// What the toolbar's buttons and the keyboard can do. One list has them all.
import icons
import widgets/shortcuts { Command }
import ./air { Kind }
import ./game
import ./toolbox { Tool }

pub type Action = pick_up(Tool) | switch(Kind) | hurry | pause | photo | new_flower | same_jars

pub const tools: List<Command<Action>> = [
  Command { id: :pick_up(:move), label: "Move", keys: "m" },
  Command { id: :pick_up(:knife), label: "Cut", keys: "c" },
  Command { id: :pick_up(:lens), label: "Zoom", keys: "z" },
  Command { id: :pick_up(:red), label: "Red", keys: "r" },
  Command { id: :pick_up(:yellow), label: "Yellow", keys: "y" },
  Command { id: :pick_up(:blue), label: "Blue", keys: "b" },
  Command { id: :pick_up(:water), label: "Water", keys: "w" },
]

pub const switches: List<Command<Action>> = [
  Command { id: :switch(:fan), label: "Fan", keys: "f" },
  Command { id: :switch(:lamp), label: "Lamp", keys: "l" },
  Command { id: :hurry, label: "Faster", keys: "s" },
]

pub const pause = Command { id: Action.pause, label: "Pause", keys: "p" }
pub const photo = Command { id: Action.photo, label: "Photo", keys: "t" }
pub const new_flower = Command { id: Action.new_flower, label: "New flower", keys: "n" }
pub const same_jars = Command { id: Action.same_jars, label: "Same jars", keys: "j" }

pub const all = tools + switches + [pause, photo, new_flower, same_jars]

pub table icon_of(action: Action) -> icons.Drawing {
  :pick_up(:move)  => icons.hand
  :pick_up(:knife) => icons.slice
  :pick_up(:lens)  => icons.search
  :pick_up(:water) => icons.glass_water
  :pick_up(_)      => icons.droplet
  :switch(:fan)    => icons.fan
  :switch(:lamp)   => icons.lamp_desk
  :hurry           => icons.fast_forward
  :pause           => icons.pause
  :photo           => icons.camera
  :new_flower      => icons.flower_2
  :same_jars       => icons.test_tubes
}

pub fn run(action: Action) {
  match action {
    :pick_up(tool) => game.send_gesture(:pick_up(tool))
    :switch(kind) => game.send_gesture(:switch(kind))
    :hurry => game.switch_speed()
    :pause => game.send(:switch_pause)
    :photo => game.send(:take_photo)
    :new_flower => game.send(:new_flower)
    :same_jars => game.send(:same_jars)
  }
}

// This is none for a button that doesn't stay down.
pub fn is_on(action: Action) -> Bool? {
  match action {
    :pick_up(tool) => game.tool == tool
    :switch(kind) => game.switched_on.has(kind)
    :hurry => game.is_hurried
    :pause => game.is_paused
    :photo | :new_flower | :same_jars => none
  }
}
