import shading { Vec2, vec2 }
import test_tabs { BrowserTab, css }
import ./viewer { open_page, pass_time }

with test_tabs

// An arrow goes two of the room's units.
fn steer(tab: BrowserTab, right: Int, down: Int) {
  for _ in 0..right.abs() {
    tab.press(if right > 0 { "right" } else { "left" })
  }

  for _ in 0..down.abs() {
    tab.press(if down > 0 { "down" } else { "up" })
  }
}

test "the keyboard alone can add a drop to a jar" {
  set_time_limit(10m)
  tab = open_page(480, 360)
  tab.press("tab")
  tab.press("b")
  steer(tab, 3, 0)

  // A key that's held gives just the one drop, as a finger does.
  tab.key_down("space")
  tab.key_repeat("space")
  tab.key_up("space")
  pass_time(tab, 0s)
  expect tab.texts(css(".ledger span"))[2].ends_with("= 14")
}
