import test_tabs { css, open_tab }
import ../helpers { click_all, covers_no_control }

with test_tabs

const changes: List<Text> = ["You choose whom to serve.", "Cooks lose patience.", "Sauce dries"]

test "a banquet with no moves made points out the three changes, and play goes on" {
  tab = open_tab("/?banquet=1")
  tab.press("b")
  expect tab.texts(css(".banquet-note b")) == changes and tab.count(css("dialog")) == 0
  click_all(tab, ["Turn over"])
  expect tab.count(css(".banquet-note")) == 0
  click_all(tab, ["Undo"])
  expect tab.texts(css(".banquet-note b")) == changes
}

test "How to play explains a banquet's three changes, even on an evening, which has no note" {
  tab = open_tab("/?evening=7")
  expect tab.count(css(".banquet-note")) == 0
  tab.click("How to play")
  expect tab.texts(css(".help .banquet-rules b")) == changes
}

test "a banquet's note covers no control, on any screen" {
  tab = open_tab("/?banquet=1")
  for (width, height) in [(320, 640), (740, 360), (1280, 800)] {
    tab.resize(width, height)
    expect covers_no_control(tab, css(".banquet-note"))
    expect not tab.overflows_horizontally(css("html"))
  }
}

test "on a laptop, a banquet's note leaves the tools in the window" {
  tab = open_tab("/?banquet=1")
  tab.resize(1366, 768)
  tools = tab.bounding_box(css(".tools"))
  expect tools.y + tools.height <= 768.0
}
