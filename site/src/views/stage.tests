import test_tabs { BrowserTab, css, open_tab, wait }
import ../helpers { click_all, click_towel, drawn_patch, faces_on_top, pull, stored_save }
import ../rules/grid { Edge }

with test_tabs

test "the towel can be folded, turned over, unfolded and put back" {
  tab = open_tab("/")
  expect tab.count(css("#stage .square.front")) == 16
  expect tab.is_disabled("Unfold") and tab.is_disabled("Undo")

  click_all(tab, ["Fold the left 2 columns over", "Fold the bottom row over"])
  expect faces_on_top(tab) == ["back A1", "back A2", "back B1", "back B2", "back C4", "back D4"]

  tab.click("Turn over")
  tab.click("Unfold")
  wait(1s)
  expect faces_on_top(tab).join(" ")
    == "back C1 back C2 back C3 back C4 back D1 back D2 back D3 back D4"

  for _ in 0..4 { tab.click("Undo") }
  wait(1s)
  expect tab.count(css("#stage .square.front")) == 16 and tab.is_disabled("Undo")
}

test "a print is drawn as the mirror image of its stain, on the face that touched it" {
  tab = open_tab("/")
  for label in ["Hand it to Wen", "Fold the right 2 columns over", "Unfold"] { tab.click(label) }
  wait(1s)
  expect tab.count(css("#towel .wiped.mess-blueberry")) == 4
  expect tab.count(css("#towel .printed.mess-blueberry")) == 4
  for (stained, printed, piece) in [("A1", "D1", "0 0"), ("B2", "C2", "100 100")] {
    (source, print) =
      ("#towel [data-face='front {stained}'] .blot", "#towel [data-face='front {printed}'] .blot")
    expect tab.attribute(css(source), "transform") == "scale(1 1)"
    expect tab.attribute(css(print), "transform") == "scale(-1 1)"
    expect tab.attribute(css("{print} svg"), "viewBox") == "{piece} 100 100"
    expect tab.attribute(css("{print} .wash"), "d") == tab.attribute(css("{source} .wash"), "d")
  }
}

test "a flap shows its top as it rises and its underside as it falls, and moves don't wait for it" {
  tab = open_tab("/")
  tab.click("Fold the left column over")
  wait(100ms)
  expect tab.count(css(".flap .front")) == 4
  wait(220ms)
  expect tab.count(css(".flap .back")) == 4

  tab.press_in("Fold the right column over", "enter")
  wait(1s)
  expect tab.count(css(".flap")) == 0 and tab.count(css("#towel .back")) == 8
}

test "a double click makes one fold" {
  tab = open_tab("/")
  box = tab.bounding_box("Fold the left 2 columns over")
  tab.double_click("Fold the left 2 columns over")
  wait(1s)
  expect tab.bounding_box("Fold the left column over").x == box.x
  expect tab.texts(css(".score b")) == ["1 fold"]
}

test "a print across a level crease is drawn upside down" {
  tab = open_tab("/")
  click_all(tab, ["Hand it to Wen", "Fold the bottom 2 rows over", "Unfold"])
  expect tab.attribute(css("#towel [data-face='front A4'] .blot"), "transform") == "scale(1 -1)"
}

test "each arrow stands at the end of the line that it folds along" {
  tab = open_tab("/")
  square = tab.bounding_box(css("#towel [data-face='front B2'] .ground"))
  for label in ["Fold the left column over", "Fold the right 3 columns over"] {
    arrow = tab.bounding_box(label)
    expect (arrow.x + arrow.width / 2.0 - square.x).abs() < 1.0
  }

  for label in ["Fold the top row over", "Fold the bottom 3 rows over"] {
    arrow = tab.bounding_box(label)
    expect (arrow.y + arrow.height / 2.0 - square.y).abs() < 1.0
  }
}

test "a fold that has been turned face down opens from beneath the towel" {
  tab = open_tab("/")
  click_all(tab, ["Fold the left column over", "Turn over"])
  tab.click("Unfold")
  wait(100ms)
  expect tab.count(css("#towel > .flap:first-child")) == 1
}

// A test can't read an outline, so this asks what stage.css asks.
fn has_frame(tab: BrowserTab) -> Bool {
  tab.count(css("#towel:focus-visible:not(.pointed-at)")) == 1
}

test "the keyboard draws a frame round the stage, and a click or a drag doesn't" {
  tab = open_tab("/")
  click_towel(tab, 2.1, 2.1)
  expect tab.is_focused(css("#towel")) and not has_frame(tab)
  tab.press("left")
  expect has_frame(tab) and drawn_patch(tab)[0] == 0

  pull(tab, (0.4, 1.5), (3.4, 1.8))
  expect not has_frame(tab)
  tab.pointer_up()
  for key in ["tab", "shift+tab"] { tab.press(key) }
  expect has_frame(tab)
}

type Pointer = mouse | finger

// Presses whatever is at this place in the window, for so long.
fn press_at(tab: BrowserTab, pointer: Pointer, x: F64, y: F64, time: Duration = 0ms) {
  stage = tab.bounding_box(css("#stage"))
  if pointer == :mouse {
    tab.point_at(css("#stage"), x - stage.x, y - stage.y)
    tab.pointer_down()
  } else {
    tab.finger_down(css("#stage"), x - stage.x, y - stage.y)
  }

  wait(time)
  if pointer == :mouse { tab.pointer_up() } else { tab.finger_up() }
}

test "a quick click or tap on the moving cloth makes no fold" {
  tab = open_tab("/?evening=1")
  tab.resize(1366, 768)
  tab.click("Fold the left 2 columns over")
  wait(100ms)
  press_at(tab, each(Pointer.mouse, Pointer.finger), 565.0, 438.0)
  wait(1s)
  expect tab.texts(css(".score b")) == ["1 fold"]
  tab.click("Fold the bottom 2 rows over")
  expect tab.texts(css(".score b")) == ["2 folds"]
}

type Mover = arrow | drag | dropped_flap | turn_over | unfold | undo | hint

// The towel has one fold in it.
fn set_moving(tab: BrowserTab, mover: Mover) {
  match mover {
    :arrow => tab.press_in("Fold the top row over", "enter")
    :drag | :dropped_flap => {
      pull(tab, (2.5, 0.2), (2.5, if mover == :drag { 3.0 } else { 0.6 }))
      tab.pointer_up()
    }
    :turn_over => tab.click("Turn over")
    :unfold => tab.click("Unfold")
    :undo => tab.click("Undo")
    :hint => {
      click_all(tab, ["Hint"])
      tab.click("Do it")
    }
  }

  wait(50ms)
  expect tab.count(css("#stage.moving")) == 1
}

test "no arrow takes a click or a tap while the cloth moves, whatever has set it moving" {
  set_time_limit(3m)
  tab = open_tab("/?evening=1")
  click_all(tab, ["Hand it to Wen", "Fold the left column over"])
  set_moving(tab, Mover.all[each(0..Mover.all.size)])
  save = stored_save(tab)
  for pointer in Pointer.all {
    for edge in Edge.all {
      arrow = tab.bounding_boxes(css(".from-{edge.name}"))[0]
      press_at(tab, pointer, arrow.x + arrow.width / 2.0, arrow.y + arrow.height / 2.0)
    }

    expect stored_save(tab) == save
  }
}

test "an arrow that appears under a press which began on the moving cloth makes no fold" {
  tab = open_tab("/?evening=1")
  tab.resize(1366, 768)
  tab.click("Fold the left 2 columns over")
  wait(400ms)
  expect tab.count(css("#stage.moving")) == 1
  press_at(tab, each(Pointer.mouse, Pointer.finger), 565.0, 438.0, time: 150ms)
  expect tab.count(css("#stage.moving")) == 0 and tab.texts(css(".score b")) == ["1 fold"]
}

test "the keyboard needn't wait for the cloth, and an arrow keeps the focus" {
  tab = open_tab("/?evening=1")
  tab.press_in("Fold the top row over", "t")
  wait(100ms)
  expect tab.count(css("#stage.moving")) == 1 and tab.is_focused("Fold the top row over")
  tab.press("enter")
  expect tab.texts(css(".score b")) == ["1 fold"] and tab.count(css("#stage:focus-within")) == 1
}
