// The clock, Pause, the slider and the photographs, on the page.
import test_tabs { BrowserTab, css }
import ./viewer { open_page, pass_time }

with test_tabs

fn clock_in(tab: BrowserTab) -> Text { tab.texts(css(".clock")).join("") }

test "the board shows the flower's age and the water that it has drunk" {
  set_time_limit(10m)
  tab = open_page(480, 360)
  expect clock_in(tab) == "0:00 0 ml drunk"
  pass_time(tab, 10s)

  // Each of the three strands has drunk a sixtieth of its jar.
  expect clock_in(tab) == "0:10 5 ml drunk"
}
