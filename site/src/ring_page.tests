// Doing everything from the keyboard, on the page.
import shading { vec2 }
import test_tabs { BrowserTab, css, wait }
import ./viewer {
  captions_in, count_along, is_lamplit, open_page, pass_time, roughness_along, shade_at, sums_in,
}

with test_tabs

// An arrow goes two of the room's units.
fn steer(tab: BrowserTab, right: Int, down: Int) {
  for _ in 0..right.abs() {
    tab.press(if right > 0 { "right" } else { "left" })
  }

  for _ in 0..down.abs() {
    tab.press(if down > 0 { "down" } else { "up" })
  }
}

test "the keyboard alone can add a drop to a jar" {
  set_time_limit(10m)
  tab = open_page(480, 360)
  tab.press("tab")
  tab.press("b")
  steer(tab, 3, 0)

  // A key that's held gives just the one drop, as a finger does.
  tab.key_down("space")
  tab.key_repeat("space")
  tab.key_up("space")
  pass_time(tab, 0s)
  expect sums_in(tab)[2].ends_with("= 14")
}

fn steer_holding(tab: BrowserTab, right: Int, down: Int) {
  tab.key_down("space")
  steer(tab, right, down)
  tab.key_up("space")
}

// The keys start from (0, 70), and each comment says where they've got to.
test "the keyboard can do each thing that a pointer can" {
  set_time_limit(40m)
  tab = open_page()
  tab.press("tab")

  // It swaps the red jar with the yellow.
  steer(tab, -3, 6)
  steer_holding(tab, -6, 0)  // (-18, 82)
  pass_time(tab, 2s)
  expect [shade_at(tab, -17, 91), shade_at(tab, -4, 91)] == [:yellow, :red]

  // It slits the right strand, and half of that goes to the last jar.
  tab.press("c")
  steer(tab, 14, -6)
  tab.press("space")  // (10, 70)
  pass_time(tab, 1s)
  expect count_along(tab, vec2(28, 76), vec2(35, 76), :green) > 0

  // It cuts a petal, and holds the glass over the cut.
  steer(tab, 4, -19)
  steer_holding(tab, 0, 1)  // (18, 34)
  pass_time(tab, 0s)
  expect count_along(tab, vec2(16, 33), vec2(20, 33), :dark) > 0
  tab.press("z")
  pass_time(tab, 0s)
  expect roughness_along(tab, vec2(14, 38), vec2(22, 38)) > 80

  // It moves the lamp.
  tab.press("m")
  steer(tab, 17, 2)
  steer_holding(tab, 0, 5)  // (52, 48)
  pass_time(tab, 0s)
  expect shade_at(tab, 54, 38) == :dark and tab.attribute("Lamp", "aria-pressed") == "true"

  // It lifts a strand, and lets go of it when the focus leaves.
  steer(tab, -26, 9)
  tab.key_down("space")
  steer(tab, -4, 0)  // (-8, 66)
  tab.press("tab")
  pass_time(tab, 0s)
  expect tab.has_text(css(".lesson p"), "A strand can't drink in the air.")
  expect tab.attribute(css("canvas"), "class") != "cursor-grabbing"
}

test "the keyboard aims the lamp, by a tap or a drag" {
  set_time_limit(20m)
  tab = open_page(480, 360)
  tab.press("tab")
  for key in ["n", "m", "l"] { tab.press(key) }
  steer(tab, 0, -30)
  tab.press("space")  // (0, 10)
  pass_time(tab, 1s)
  expect is_lamplit(tab, vec2(0, 10)) and not is_lamplit(tab, vec2(-20, 20))
  steer(tab, 0, 5)
  steer_holding(tab, -10, 0)  // (-20, 20)
  pass_time(tab, 0s)
  expect is_lamplit(tab, vec2(-20, 20)) and not is_lamplit(tab, vec2(0, 10))
}

test "the keyboard takes a photograph, opens it and closes it" {
  set_time_limit(10m)
  tab = open_page(390, 664)
  for key in ["tab", "l", "t"] { tab.press(key) }
  steer(tab, -15, 0)
  tab.press("space")  // (-30, 70)
  wait(200ms)
  expect captions_in(tab) == ["0:00, 0 ml Fan off, lamp on"]
  tab.press("enter")
  wait(200ms)
  expect tab.count(css("figure")) == 0 and tab.is_focused("Pointer")
}
