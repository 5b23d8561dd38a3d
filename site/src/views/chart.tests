import test_tabs { css, open_tab }
import ../helpers {
  cells, click_all, encloses, faces_on_top, open_after, open_at_last_ticket, open_banquet_after,
  short_game, verdict,
}
import ../rules/puzzle { Puzzle }

with test_tabs

test "the chart lists each face's stains, and how they got there" {
  tab = open_tab("/")
  click_all(tab, ["Hand it to Wen", "Fold the right 2 columns over", "Hand it to Bashir"])
  expect cells(tab, ".on-top")
    == "back C1, back C2, back C3, back C4, back D1, back D2, back D3, back D4"
  expect verdict(tab) == "2 squares are stained. Find a fresh face."

  click_all(tab, ["Unfold", "Hand it to Odile", "Fold the top 2 rows over"])
  expect tab.texts(css(".chart .clean")) == ["6 of 32 clean"]
  tab.click("front A4: red wine, blueberry")
  expect tab.texts(css(".inspection li"))
    == ["red wine from ticket 3, wiped on", "blueberry from ticket 1, printed"]
  tab.click("back A4: red wine")
  expect tab.texts(css(".inspection li")) == ["red wine from ticket 3, soaked in"]
  for _ in 0..3 { tab.press("left") }
  expect tab.texts(css(".inspection")) == ["back D4 is clean"]
}

test "a fold and a wipe each say beforehand which clean faces they'll stain" {
  tab = open_tab("/")
  expect verdict(tab) == "This patch will do. It will stain 4 clean faces."
  expect cells(tab, ".at-risk") == "front A1, front A2, front B1, front B2"

  click_all(tab, ["Hand it to Wen"])
  tab.hover("Fold the right 3 columns over")
  expect tab.texts(css(".caption")) == ["This fold stains nothing clean."]
  tab.hover("Fold the bottom 2 rows over")
  expect tab.texts(css(".caption")) == ["This fold prints on 4 clean faces."]
  expect cells(tab, ".at-risk") == "front A3, front A4, front B3, front B4"
  expect tab.count(css(".drop")) == 4
    and tab.count(css(".drop[transform='translate(150 350)']")) == 1
}

test "a face that has five stains shows all five" {
  tab = open_at_last_ticket(7)
  tab.click("front E2: cocoa, mint sauce, tomato, curry, curry")
  expect encloses(
    tab.bounding_box(css(".inspection")),
    tab.bounding_box(css(".inspection li:last-child")),
  )
}

test "on a phone, a face's dots stay in its own cell" {
  tab = open_at_last_ticket(7)
  tab.resize(360, 740)
  dots = tab.bounding_boxes(css("#cell-front-4 i"))
  expect dots.size == 4 and dots.all(dot => encloses(tab.bounding_box(css("#cell-front-4")), dot))
}

test "every stain is shown in its place, on any screen and however dirty the towel gets" {
  set_time_limit(12m)
  puzzle = Puzzle(each(7, 293, 365))
  var service = puzzle.after(puzzle.route[..puzzle.route.size - 1])

  // Making every fold in turn prints each sauce far and wide.
  if each(false, true) {
    while service.play(:unfold) {}
    for fold in service.towel.lay.bounds().folds() {
      expect service.play(:fold(fold)) and service.play(:unfold)
    }
  }

  tab = open_after(puzzle.number, service.moves)
  for (width, height) in [(320, 640), (390, 844), (768, 1024), (1024, 600), (1440, 900)] {
    tab.resize(width, height)
    chart_height = tab.bounding_box(css(".chart")).height
    var counts = Set<Size>()
    for face in puzzle.cloth.faces() {
      count = service.towel.marks_by_ticket(face).size
      if count == 0 or not counts.add(count) { continue }
      cell = "#cell-{face.side.name}-{face.square}"
      tab.focus(css(cell))
      for (whole, part) in [(cell, "{cell} i"), (".inspection", ".inspection li")] {
        (outer, parts) = (tab.bounding_box(css(whole)), tab.bounding_boxes(css(part)))
        expect parts.size == count and parts.all(inner => encloses(outer, inner))
      }

      // Nothing shifts under the pointer as it goes from cell to cell.
      expect tab.bounding_box(css(".chart")).height == chart_height
    }
  }
}

test "the keyboard can find out where a face lies on the folded towel" {
  tab = open_tab("/")
  click_all(tab, ["Fold the left column over"])
  tab.press_in("back B1: clean", "right")
  expect tab.is_focused("back A1: clean")
  expect tab.is_visible(css("#towel .located"))
  expect encloses(
    tab.bounding_box(css("#towel [data-face='back A1'] .ground")),
    tab.bounding_box(css("#towel .located")),
  )

  tab.focus(css("#towel"))
  expect not tab.is_visible(css("#towel .located"))
}

test "each face that's on top is located from the chart, and no other" {
  set_time_limit(2m)
  tab = open_tab("/")
  click_all(tab, ["Fold the left column over", "Turn over", "Fold the bottom 3 rows over"])
  on_top = faces_on_top(tab)
  expect on_top.size == 9
  cloth = Puzzle(1).cloth
  for name in cloth.faces().map(face => cloth.name_of(face)) {
    tab.press_in("{name}: clean", "space")
    expect tab.is_visible(css("#towel .located")) == on_top.has(name)
    if not on_top.has(name) { continue }
    square = tab.bounding_box(css("#towel [data-face='{name}'] .ground"))
    expect encloses(square, tab.bounding_box(css("#towel .located")))
  }
}

// The chef's first hand-overs at this banquet are red wine on A1 to C1, gravy on the back of A2 to
// B3, and mint sauce.
test "a banquet says how soon each sauce dries, and then shows it dry until that's undone" {
  expect open_tab("/?banquet=1").texts(css(".wet-sauces p")) == ["Nothing on the towel is wet."]
  tab = open_banquet_after(3)
  expect tab.texts(css(".wet-sauces p"))
    == ["2. gravy dries in 1 hand-over", "5. mint sauce dries in 2 hand-overs"]
  expect tab.texts(css("#rail .served small"))
    == ["dries after 1 more", "dried", "dries after 2 more"]
  expect cells(tab, ".cell:has(.dry)") == "back A1, back B1, back C1, front A1, front B1, front C1"
  expect tab.count(css("#towel .crust")) == 3 and tab.count(css("#towel .mess-wine .wash")) == 0
  tab.click("front A1: dried red wine")
  expect tab.texts(css(".inspection li")) == ["dried red wine from ticket 3, wiped on"]
  tab.hover("Fold the left 3 columns over")
  expect cells(tab, ".at-risk") == "front D2, front E2, front F2"

  click_all(tab, ["Undo", "front A1: red wine"])
  expect tab.texts(css(".inspection li")) == ["red wine from ticket 3, wiped on"]
  expect tab.count(css("#towel .crust, .map .dry")) == 0
  expect tab.count(css("#towel .mess-wine .wash")) == 3
  tab.hover("Fold the left 3 columns over")
  expect cells(tab, ".at-risk") == "front D1, front E1, front F1"
}

test "an evening's sauce never dries" {
  tab = open_tab("/?evening=1")
  click_all(tab, short_game[..6])
  click_all(tab, ["Turn over", "Fold the bottom 2 rows over"])
  for square in ["A3", "A4"] {
    tab.click(css(".map [aria-label^='front {square}:']"))
    expect tab.texts(css(".inspection li")).has("blueberry from ticket 1, printed")
  }

  expect tab.texts(css(".chart .clean")) == ["10 of 32 clean"]
  expect tab.count(css(".wet-sauces, .crust, .map .dry")) == 0
}

test "on a laptop, the cells are large enough to read and the tools are in the window" {
  tab = open_tab(each("/?evening=1", "/?banquet=1"))
  tab.resize(1366, 768)
  tab.set_storage_full(each(false, true))
  click_all(tab, ["Turn over"])
  tools = tab.bounding_box(css(".tools"))
  expect tab.bounding_box(css("#cell-front-0")).width >= 20.0 and tools.y + tools.height <= 768.0
}
