import test_tabs { css, open_tab, wait }
import ./helpers { faces_on_top }

with test_tabs

test "the towel can be folded, turned over, unfolded and put back" {
  tab = open_tab("/")
  expect tab.count(css("#stage .square.front")) == 16
  expect tab.is_disabled("Unfold") and tab.is_disabled("Undo")

  tab.click("Fold the left 2 columns over")
  tab.click("Fold the bottom row over")
  wait(1s)
  expect faces_on_top(tab) == ["back A1", "back A2", "back B1", "back B2", "back C4", "back D4"]

  tab.click("Turn over")
  tab.click("Unfold")
  wait(1s)
  expect faces_on_top(tab).join(" ")
    == "back C1 back C2 back C3 back C4 back D1 back D2 back D3 back D4"

  for _ in 0..4 { tab.click("Undo") }
  wait(1s)
  expect tab.count(css("#stage .square.front")) == 16 and tab.is_disabled("Undo")
}
