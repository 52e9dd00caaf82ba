import test_tabs { css }
import ./viewer { open_page }

with test_tabs

test "the board's totals can be read on a phone that's held sideways" {
  set_time_limit(10m)
  tab = open_page(740, 340)
  for box in tab.bounding_boxes(css(".ledger li")) { expect box.x + box.width <= 740 }
}
