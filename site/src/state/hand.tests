import test_tabs { css, open_blank_tab, open_tab, wait }
import ../helpers { drawn_patch, faces_on_top, point_on_towel, pull }

with test_tabs

test "dragging the cloth folds it along the line that's halfway" {
  tab = open_tab("/")
  pull(tab, (0.4, 1.5), (3.4, 1.8))
  tab.pointer_up()
  wait(1s)
  pull(tab, (3.0, 3.6), (3.1, 2.4))
  tab.pointer_up()
  wait(1s)
  expect faces_on_top(tab) == ["back A1", "back A2", "back B1", "back B2", "back C4", "back D4"]
}

test "a drag that's too short, taken back or interrupted folds nothing" {
  tab = open_tab("/")
  ending = each("short", "back", "escape", "outward")
  pull(
    tab,
    (0.3, 3.5),
    if ending == "outward" {
      (-0.6, 3.5)
    } else {
      (if ending == "short" { 0.8 } else { 3.0 }, 3.5)
    },
  )
  expect tab.count(css(".flap")) == (if ending == "outward" { 0 } else { 1 })
  if ending == "back" { point_on_towel(tab, 0.35, 3.5) }
  if ending == "escape" { tab.press("escape") }
  tab.pointer_up()
  wait(1s)
  expect tab.is_disabled("Undo") and tab.count(css(".flap")) == 0
  expect drawn_patch(tab) == [0, 0, 2, 2]
}

test "a drag is forgotten if the towel changes under it" {
  tab = open_tab("/")
  pull(tab, (0.3, 3.5), (3.0, 3.5))
  tab.press("enter")
  tab.pointer_up()
  wait(1s)
  expect tab.count(css("#rail .stamp")) == 1 and tab.is_disabled("Unfold")
  expect tab.count(css(".flap")) == 0
}

test "a finger can fold, and a second finger doesn't disturb it" {
  tab = open_blank_tab()
  tab.add_touch_screen()
  tab.visit("/")
  tab.finger_down(css("#towel"), 50.0, 150.0)
  tab.finger_move(css("#towel"), 340.0, 150.0)
  tab.finger_down(css("#towel"), 350.0, 350.0, finger: 2)
  tab.finger_move(css("#towel"), 350.0, 50.0, finger: 2)
  tab.finger_up(finger: 2)
  tab.finger_up()
  wait(1s)
  expect faces_on_top(tab).join(" ")
    == "back A1 back A2 back A3 back A4 back B1 back B2 back B3 back B4"
}
