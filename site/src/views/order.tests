import test_tabs { css, open_tab, wait }
import ../helpers { click_all, click_towel, drawn_patch, verdict }

with test_tabs

test "a hot pan is refused until its patch is clean and thick enough" {
  tab = open_tab("/")
  tab.click("Hand it to Wen")
  expect tab.texts(css("#rail [aria-current] .who")) == ["2. Bashir"]
  expect tab.count(css("#rail .stamp")) == 1
  expect verdict(tab) == "4 squares are too thin. Fold up more layers."
  expect tab.is_disabled("Hand it to Bashir") and tab.count(css(".cross")) == 4
  expect tab.texts(css(".needs .met")) == ["A clean patch, 2 × 2"]

  tab.click("Fold the right 2 columns over")
  wait(1s)
  expect tab.texts(css(".layers")) == List.filled(8, "2")
  expect tab.count(css(".needs .met")) == 2 and tab.count(css(".cross")) == 0
  expect not tab.is_disabled("Hand it to Bashir")

  tab.click("Fold the left column over")
  wait(1s)
  expect verdict(tab) == "The towel is folded too small for this patch."
  expect tab.is_disabled("Hand it to Bashir") and tab.count(css(".patch")) == 0
}

test "a click moves the patch, even onto a stain, where it's refused" {
  tab = open_tab("/")
  expect drawn_patch(tab) == [0, 0, 2, 2] and tab.is_disabled("Rotate patch")
  click_towel(tab, 3.1, 1.9)
  expect drawn_patch(tab) == [2, 1, 2, 2]
  click_towel(tab, -0.2, 0.5)
  expect drawn_patch(tab) == [2, 1, 2, 2]

  tab.click("Hand it to Wen")
  click_towel(tab, 2.1, 1.1)
  expect verdict(tab) == "1 square is stained. Find a fresh face."
}

test "an oblong patch can be rotated" {
  tab = open_tab("/")
  for label in ["Hand it to Wen", "Fold the right 2 columns over", "Hand it to Bashir", "Unfold"] {
    tab.click(label)
  }

  wait(1s)
  expect drawn_patch(tab) == [0, 2, 3, 2]
  tab.click("Rotate patch")
  expect drawn_patch(tab) == [0, 1, 2, 3] and tab.is_disabled("Hand it to Odile")
}

test "the arrow keys move the patch as far as the towel's edge, and Enter hands it over" {
  tab = open_tab("/")
  tab.focus(css("#towel"))
  for key in ["up", "right", "right", "right", "down"] { tab.press(key) }
  expect drawn_patch(tab) == [2, 1, 2, 2]
  for _ in 0..2 { tab.press("enter") }
  expect tab.count(css("#rail .stamp")) == 1
}

test "the order says whose turn it is, and the towel says which squares are thick enough" {
  tab = open_tab("/")
  click_all(tab, ["Hand it to Wen", "Turn over", "Fold the left column over"])
  expect tab.texts(css(".order hgroup p")) == ["Ticket 2 of 4, the range"]
  expect tab.texts(css(".leaves"))
    == ["Leaves gravy, which is wet and prints on whatever it touches."]
  expect tab.count(css(".layers")) == 4 and tab.count(css(".layers.thin")) == 0
}
