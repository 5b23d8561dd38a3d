import test_tabs { css, open_tab, wait }
import ./helpers { faces_on_top }

with test_tabs

test "the towel can be folded, turned over, unfolded and put back" {
  tab = open_tab("/")
  expect tab.count(css("#stage .square.front")) == 16
  expect tab.is_disabled("Unfold") and tab.is_disabled("Undo")

  tab.click("Fold the left 2 columns over")
  tab.click("Fold the bottom row over")
  wait(1s)
  expect faces_on_top(tab) == ["back A1", "back A2", "back B1", "back B2", "back C4", "back D4"]

  tab.click("Turn over")
  tab.click("Unfold")
  wait(1s)
  expect faces_on_top(tab).join(" ")
    == "back C1 back C2 back C3 back C4 back D1 back D2 back D3 back D4"

  for _ in 0..4 { tab.click("Undo") }
  wait(1s)
  expect tab.count(css("#stage .square.front")) == 16 and tab.is_disabled("Undo")
}

test "the rail lists what each cook needs, and what they'll leave" {
  tab = open_tab("/")
  expect tab.texts(css("#rail .who")) == ["1. Wen", "2. Bashir", "3. Odile", "4. Wen"]
  expect tab.texts(css("#rail .size")) == ["2 × 2", "2 × 2", "3 × 2", "3 × 2"]
  expect tab.texts(css("#rail .hot")) == ["2 layers", "2 layers"]
  expect tab.texts(css("#rail .mess b")) == ["blueberry", "gravy", "red wine", "caramel"]
  expect tab.texts(css("#rail .mess small")) == ["wet", "wet", "wet, soaks 2 layers", "wet"]
  expect tab.count(css("#rail li:nth-child(3) .need rect")) == 6
}
