// The example in README.md, step by step.
import shading { vec2 }
import test_tabs { wait }
import ./viewer { clock_in, drag, open_page, pass_time, shade_at, slider, sums_in }

with test_tabs

test "a first flower comes out red on the left and blue on the right" {
  set_time_limit(10m)
  tab = open_page()
  tab.click("Pause")
  tab.click("New flower")
  drag(tab, vec2(-15, 68), vec2(15, 68))
  wait(2s)
  tab.click("Move")
  drag(tab, vec2(3, 74), vec2(-19, 85))
  wait(2s)
  tab.click("Pause")
  wait(32s)
  tab.type(slider, "30")
  pass_time(tab, 0s)
  expect [shade_at(tab, -20, 34), shade_at(tab, 20, 34)] == [:red, :blue]
  expect clock_in(tab) == "0:30 13 ml drunk"
  expect sums_in(tab) == ["8.66 + 0.34 = 9", "10.00 + 0.00 = 10", "12.68 + 0.32 = 13"]
}
