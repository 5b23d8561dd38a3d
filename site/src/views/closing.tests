import test_tabs { css, open_tab, wait }
import ../helpers { click_all, finish_monday, play_to_last_ticket }

with test_tabs

test "after the last ticket the towel opens out, and the evening is added up" {
  tab = open_tab("/")
  click_all(tab, ["Fold the top row over", "Unfold"])
  play_to_last_ticket(tab)
  tab.click("Hand it to Wen")
  wait(900ms)
  expect tab.count(css(".flap")) == 1 and not tab.is_visible("Closing time")

  wait(2s)
  expect tab.is_visible("Closing time") and tab.count(css(".hung .square")) == 32
  expect tab.texts(css(".bill dd")) == ["3", "2", "6"]
  expect tab.is_visible("Everyone fed, on one towel. The chef did it in fewer folds.")

  // The wine was wiped on six faces, soaked through to six, and printed on six by the last fold.
  expect tab.texts(css(".stains small")) == ["4 faces", "4 faces", "18 faces", "6 faces"]
  expect tab.attribute(css(".side-front .crease"), "d") == "M200 0v400M0 100h400M0 200h400"
}

test "the record can be wound back, narrowed to one stain, or swapped for the chef's" {
  tab = open_tab("/")
  click_all(tab, ["Fold the left column over", "Unfold"])
  finish_monday(tab)
  expect tab.attribute(css(".side-back .crease"), "d") == "M-100 0v400M-200 0v400M-400 200h400"
  tab.click("The chef’s")
  expect tab.attribute(css(".side-back .crease"), "d") == "M-200 0v400M-400 200h400"

  tab.type("Wind back the evening", "2")
  expect tab.is_visible("After ticket 2") and tab.count(css(".hung .blot")) == 8
  tab.click(css(".stains li:nth-child(2) button"))
  expect tab.count(css(".faded")) == 4 and tab.count(css(".faded.mess-blueberry")) == 4
  tab.type("Wind back the evening", "0")
  expect tab.is_visible("Before dinner") and tab.count(css(".hung .blot")) == 0

  tab.click("Play again")
  expect tab.texts(css(".chart .clean")) == ["32 of 32 clean"]
}

test "matching the chef is praised as such" {
  tab = open_tab("/")
  finish_monday(tab)
  expect tab.is_visible("Everyone fed, fold for fold with the chef.")
}
