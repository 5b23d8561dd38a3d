import test_tabs { css, open_blank_tab, open_tab, wait }
import ./helpers {
  cells, click_all, click_towel, drawn_patch, faces_on_top, point_on_towel, pull, verdict,
}

with test_tabs

test "the towel can be folded, turned over, unfolded and put back" {
  tab = open_tab("/")
  expect tab.count(css("#stage .square.front")) == 16
  expect tab.is_disabled("Unfold") and tab.is_disabled("Undo")

  tab.click("Fold the left 2 columns over")
  tab.click("Fold the bottom row over")
  wait(1s)
  expect faces_on_top(tab) == ["back A1", "back A2", "back B1", "back B2", "back C4", "back D4"]

  tab.click("Turn over")
  tab.click("Unfold")
  wait(1s)
  expect faces_on_top(tab).join(" ")
    == "back C1 back C2 back C3 back C4 back D1 back D2 back D3 back D4"

  for _ in 0..4 { tab.click("Undo") }
  wait(1s)
  expect tab.count(css("#stage .square.front")) == 16 and tab.is_disabled("Undo")
}

test "the rail lists what each cook needs, and what they'll leave" {
  tab = open_tab("/")
  expect tab.texts(css("#rail .who")) == ["1. Wen", "2. Bashir", "3. Odile", "4. Wen"]
  expect tab.texts(css("#rail .size")) == ["2 × 2", "2 × 2", "3 × 2", "3 × 2"]
  expect tab.texts(css("#rail .hot")) == ["2 layers", "2 layers"]
  expect tab.texts(css("#rail .mess b")) == ["blueberry", "gravy", "red wine", "caramel"]
  expect tab.texts(css("#rail .mess small")) == ["wet", "wet", "wet, soaks 2 layers", "wet"]
  expect tab.count(css("#rail li:nth-child(3) .need rect")) == 6
}

test "a hot pan is refused until its patch is clean and thick enough" {
  tab = open_tab("/")
  tab.click("Hand it to Wen")
  expect tab.texts(css("#rail [aria-current] .who")) == ["2. Bashir"]
  expect tab.count(css("#rail .stamp")) == 1
  expect verdict(tab) == "4 squares are too thin. Fold up more layers."
  expect tab.is_disabled("Hand it to Bashir") and tab.count(css(".cross")) == 4
  expect tab.texts(css(".needs .met")) == ["A clean patch, 2 × 2"]

  tab.click("Fold the right 2 columns over")
  wait(1s)
  expect tab.texts(css(".layers")) == List.filled(8, "2")
  expect tab.count(css(".needs .met")) == 2 and tab.count(css(".cross")) == 0
  expect not tab.is_disabled("Hand it to Bashir")

  tab.click("Fold the left column over")
  wait(1s)
  expect verdict(tab) == "The towel is folded too small for this patch."
  expect tab.is_disabled("Hand it to Bashir") and tab.count(css(".patch")) == 0
}

test "a click moves the patch, even onto a stain, where it's refused" {
  tab = open_tab("/")
  expect drawn_patch(tab) == [0, 0, 2, 2] and tab.is_disabled("Rotate patch")
  click_towel(tab, 3.1, 1.9)
  expect drawn_patch(tab) == [2, 1, 2, 2]
  click_towel(tab, -0.2, 0.5)
  expect drawn_patch(tab) == [2, 1, 2, 2]

  tab.click("Hand it to Wen")
  click_towel(tab, 2.1, 1.1)
  expect verdict(tab) == "1 square is stained. Find a fresh face."
}

test "an oblong patch can be rotated" {
  tab = open_tab("/")
  for label in ["Hand it to Wen", "Fold the right 2 columns over", "Hand it to Bashir", "Unfold"] {
    tab.click(label)
  }

  wait(1s)
  expect drawn_patch(tab) == [0, 2, 3, 2]
  tab.click("Rotate patch")
  expect drawn_patch(tab) == [0, 1, 2, 3] and tab.is_disabled("Hand it to Odile")
}

test "the arrow keys move the patch as far as the towel's edge, and Enter hands it over" {
  tab = open_tab("/")
  tab.focus(css("#towel"))
  for key in ["up", "right", "right", "right", "down"] { tab.press(key) }
  expect drawn_patch(tab) == [2, 1, 2, 2]
  for _ in 0..2 { tab.press("enter") }
  expect tab.count(css("#rail .stamp")) == 1
}

test "a print is drawn as the mirror image of its stain, on the face that touched it" {
  tab = open_tab("/")
  for label in ["Hand it to Wen", "Fold the right 2 columns over", "Unfold"] { tab.click(label) }
  wait(1s)
  expect tab.count(css("#towel .wiped.mess-blueberry")) == 4
  expect tab.count(css("#towel .printed.mess-blueberry")) == 4
  for (stained, printed, piece) in [("A1", "D1", "0 0"), ("B2", "C2", "100 100")] {
    (source, print) =
      ("#towel [data-face='front {stained}'] .blot", "#towel [data-face='front {printed}'] .blot")
    expect tab.attribute(css(source), "transform") == "scale(1 1)"
    expect tab.attribute(css(print), "transform") == "scale(-1 1)"
    expect tab.attribute(css("{print} svg"), "viewBox") == "{piece} 100 100"
    expect tab.attribute(css("{print} .wash"), "d") == tab.attribute(css("{source} .wash"), "d")
  }
}

test "a flap shows its top as it rises and its underside as it falls, and moves don't wait for it" {
  tab = open_tab("/")
  tab.click("Fold the left column over")
  wait(100ms)
  expect tab.count(css(".flap .front")) == 4
  wait(220ms)
  expect tab.count(css(".flap .back")) == 4

  tab.click("Fold the right column over")
  wait(1s)
  expect tab.count(css(".flap")) == 0 and tab.count(css("#towel .back")) == 8
}

test "dragging the cloth folds it along the line that's halfway" {
  tab = open_tab("/")
  pull(tab, (0.4, 1.5), (3.4, 1.8))
  tab.pointer_up()
  wait(1s)
  pull(tab, (3.0, 3.6), (3.1, 2.4))
  tab.pointer_up()
  wait(1s)
  expect faces_on_top(tab) == ["back A1", "back A2", "back B1", "back B2", "back C4", "back D4"]
}

test "a drag that's too short, taken back or interrupted folds nothing" {
  tab = open_tab("/")
  ending = each("short", "back", "escape", "outward")
  pull(
    tab,
    (0.3, 3.5),
    if ending == "outward" {
      (-0.6, 3.5)
    } else {
      (if ending == "short" { 0.8 } else { 3.0 }, 3.5)
    },
  )
  expect tab.count(css(".flap")) == (if ending == "outward" { 0 } else { 1 })
  if ending == "back" { point_on_towel(tab, 0.35, 3.5) }
  if ending == "escape" { tab.press("escape") }
  tab.pointer_up()
  wait(1s)
  expect tab.is_disabled("Undo") and tab.count(css(".flap")) == 0
  expect drawn_patch(tab) == [0, 0, 2, 2]
}

test "a drag is forgotten if the towel changes under it" {
  tab = open_tab("/")
  pull(tab, (0.3, 3.5), (3.0, 3.5))
  tab.press("enter")
  tab.pointer_up()
  wait(1s)
  expect tab.count(css("#rail .stamp")) == 1 and tab.is_disabled("Unfold")
  expect tab.count(css(".flap")) == 0
}

test "the chart lists each face's stains, and how they got there" {
  tab = open_tab("/")
  click_all(tab, ["Hand it to Wen", "Fold the right 2 columns over", "Hand it to Bashir"])
  expect cells(tab, ".on-top")
    == "back C1, back C2, back C3, back C4, back D1, back D2, back D3, back D4"
  expect verdict(tab) == "2 squares are stained. Find a fresh face."

  click_all(tab, ["Unfold", "Hand it to Odile", "Fold the top 2 rows over"])
  expect tab.texts(css(".chart .clean")) == ["6 of 32 clean"]
  tab.click("front A4: red wine, blueberry")
  expect tab.texts(css(".inspection li"))
    == ["red wine from ticket 3, wiped on", "blueberry from ticket 1, printed"]
  tab.click("back A4: red wine")
  expect tab.texts(css(".inspection li")) == ["red wine from ticket 3, soaked in"]
  for _ in 0..3 { tab.press("left") }
  expect tab.texts(css(".inspection")) == ["back D4 is clean"]
}

test "a fold and a wipe each say beforehand which clean faces they'll stain" {
  tab = open_tab("/")
  expect verdict(tab) == "This patch will do. It will stain 4 clean faces."
  expect cells(tab, ".at-risk") == "front A1, front A2, front B1, front B2"

  click_all(tab, ["Hand it to Wen"])
  tab.hover("Fold the right 3 columns over")
  expect tab.texts(css(".caption")) == ["This fold stains nothing clean."]
  tab.hover("Fold the bottom 2 rows over")
  expect tab.texts(css(".caption")) == ["This fold prints on 4 clean faces."]
  expect cells(tab, ".at-risk") == "front A3, front A4, front B3, front B4"
  expect tab.count(css(".drop")) == 4
    and tab.count(css(".drop[transform='translate(150 350)']")) == 1
}

test "the keys that the help lists do what it says, and rest while it's open" {
  tab = open_tab("/")
  tab.click("How to play")
  tab.press("s")
  tab.click("Yes, chef")
  expect tab.count(css(".stamp")) == 0

  for key in ["s", "t"] { tab.press(key) }
  tab.click("Fold the left 2 columns over")
  for key in ["s", "u", "r"] { tab.press(key) }
  wait(1s)
  expect tab.count(css(".stamp")) == 2 and drawn_patch(tab) == [-4, 0, 2, 3]
  tab.press("z")
  expect not tab.is_disabled("Unfold")
  tab.press("h")
  wait(1s)
  expect tab.is_visible("Open your last fold.")
}

test "the page says when too little clean cloth is left for the tickets" {
  tab = open_tab("/")
  click_all(tab, ["Hand it to Wen", "Fold the right 2 columns over", "Hand it to Bashir", "Unfold"])
  click_all(tab, ["Fold the top 2 rows over"])
  expect tab.texts(css(".chart .clean")) == ["12 of 32 clean"]
  expect not tab.has_text(css(".caption"), "the cooks need")
  click_all(tab, ["Unfold", "Turn over", "Fold the top 2 rows over"])
  expect tab.is_visible(
    "The towel has 8 clean faces, and the cooks need 12. Undo, or ask for a hint."
  )
}

test "the busiest evening fits a phone, a tablet and a laptop" {
  tab = open_tab("/?evening=7")
  for (width, height) in [(360, 740), (768, 1024), (1024, 768)] {
    tab.resize(width, height)
    expect not tab.overflows_horizontally(css("html"))
      and not tab.overflows_horizontally(css("main"))
    expect tab.bounding_box(css("#towel")).width > 300.0
  }
}

test "a finger can fold, and a second finger doesn't disturb it" {
  tab = open_blank_tab()
  tab.add_touch_screen()
  tab.visit("/")
  tab.finger_down(css("#towel"), 50.0, 150.0)
  tab.finger_move(css("#towel"), 340.0, 150.0)
  tab.finger_down(css("#towel"), 350.0, 350.0, finger: 2)
  tab.finger_move(css("#towel"), 350.0, 50.0, finger: 2)
  tab.finger_up(finger: 2)
  tab.finger_up()
  wait(1s)
  expect faces_on_top(tab).join(" ")
    == "back A1 back A2 back A3 back A4 back B1 back B2 back B3 back B4"
}

test "nothing that's clicked at random breaks the page" {
  set_time_limit(3m)
  tab = open_tab("/?evening={each(1, 3)}")
  tab.set_frame_rate(4)
  tab.run_random_steps(60)
}

test "a double click makes one fold" {
  tab = open_tab("/")
  box = tab.bounding_box("Fold the left 2 columns over")
  tab.double_click("Fold the left 2 columns over")
  wait(1s)
  expect tab.bounding_box("Fold the left column over").x == box.x
  expect tab.texts(css(".score b")) == ["1 fold"]
}

test "a print across a level crease is drawn upside down" {
  tab = open_tab("/")
  click_all(tab, ["Hand it to Wen", "Fold the bottom 2 rows over", "Unfold"])
  expect tab.attribute(css("#towel [data-face='front A4'] .blot"), "transform") == "scale(1 -1)"
}

test "the order says whose turn it is, and the towel says which squares are thick enough" {
  tab = open_tab("/")
  click_all(tab, ["Hand it to Wen", "Turn over", "Fold the left column over"])
  expect tab.texts(css(".order hgroup p")) == ["Ticket 2 of 4, the range"]
  expect tab.texts(css(".leaves"))
    == ["Leaves gravy, which is wet and prints on whatever it touches."]
  expect tab.count(css(".layers")) == 4 and tab.count(css(".layers.thin")) == 0
}

test "each arrow stands at the end of the line that it folds along" {
  tab = open_tab("/")
  square = tab.bounding_box(css("#towel [data-face='front B2'] .ground"))
  for label in ["Fold the left column over", "Fold the right 3 columns over"] {
    arrow = tab.bounding_box(label)
    expect (arrow.x + arrow.width / 2.0 - square.x).abs() < 1.0
  }

  for label in ["Fold the top row over", "Fold the bottom 3 rows over"] {
    arrow = tab.bounding_box(label)
    expect (arrow.y + arrow.height / 2.0 - square.y).abs() < 1.0
  }
}

test "a fold that has been turned face down opens from beneath the towel" {
  tab = open_tab("/")
  click_all(tab, ["Fold the left column over", "Turn over"])
  tab.click("Unfold")
  wait(100ms)
  expect tab.count(css("#towel > .flap:first-child")) == 1
}
