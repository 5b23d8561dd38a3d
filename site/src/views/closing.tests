import test_tabs { BrowserTab, css, open_tab, wait }
import ../helpers {
  click_all, encloses, faces_on_top, finish_monday, monday_caption, open_after, open_at_last_ticket,
  play_to_last_ticket, standing, stored_save, up, washing_line,
}
import ../rules/calendar { PuzzleNumber, banquet_in }
import ../rules/puzzle { Puzzle }
import ../rules/service { Move }

with test_tabs

test "after the last ticket the towel opens out, and the evening is added up" {
  tab = open_tab("/")
  click_all(tab, ["Fold the top row over", "Unfold"])
  play_to_last_ticket(tab)
  tab.click("Hand it to Wen")
  wait(900ms)
  expect tab.count(css(".flap")) == 1 and not tab.is_visible("Closing time")

  wait(2s)
  expect tab.is_visible("Closing time") and tab.count(css(".hung .square")) == 32
  expect tab.texts(css(".bill dd")) == ["3", "2", "6"]
  expect tab.is_visible("Everyone fed, on one towel. The chef did it in fewer folds.")

  // The wine was wiped on six faces, soaked through to six, and printed on six by the last fold.
  expect tab.texts(css(".stains small")) == ["4 faces", "4 faces", "18 faces", "6 faces"]
  expect tab.attribute(css(".side-front .crease"), "d") == "M200 0v400M0 100h400M0 200h400"
}

test "the record can be wound back, narrowed to one stain, or swapped for the chef's" {
  tab = open_tab("/")
  click_all(tab, ["Fold the left column over", "Unfold"])
  finish_monday(tab)
  expect tab.attribute(css(".side-back .crease"), "d") == "M-100 0v400M-200 0v400M-400 200h400"
  tab.click("The chef’s")
  expect tab.attribute(css(".side-back .crease"), "d") == "M-200 0v400M-400 200h400"

  tab.type("Wind back the evening", "2")
  expect tab.is_visible("After ticket 2") and tab.count(css(".hung .blot")) == 8
  tab.click(css(".stains li:nth-child(2) button"))
  expect tab.count(css(".faded")) == 4 and tab.count(css(".faded.mess-blueberry")) == 4
  tab.type("Wind back the evening", "0")
  expect tab.is_visible("Before dinner") and tab.count(css(".hung .blot")) == 0

  tab.click("Play again")
  expect tab.texts(css(".chart .clean")) == ["32 of 32 clean"]
}

test "matching the chef is praised as such" {
  tab = open_tab("/")
  finish_monday(tab)
  expect tab.is_visible("Everyone fed, fold for fold with the chef.")
}

test "Undo at closing time returns to the counter, even after a reload, and keeps the star" {
  tab = open_tab("/")
  finish_monday(tab)
  tab.reload()
  click_all(tab, ["Undo"])
  expect tab.is_visible("Hand it to Wen") and standing(tab) == "3 served, 2 folds, 12 of 32 clean"
  expect tab.is_focused("Undo")

  click_all(tab, ["Undo"])
  expect standing(tab) == "3 served, 1 fold, 18 of 32 clean"
  expect monday_caption(tab) == "★ 2 folds"
  tab.reload()
  expect standing(tab) == "3 served, 1 fold, 18 of 32 clean"
  expect monday_caption(tab) == "★ 2 folds"
}

test "only Undo's keys work at closing time, and they can win a star that was just missed" {
  tab = open_tab("/")
  play_to_last_ticket(tab)
  click_all(tab, ["Unfold", "Fold the bottom 2 rows over", "Hand it to Wen"])
  wait(3s)
  expect monday_caption(tab) == "3 folds"

  (screen, save) = (tab.screen(), stored_save(tab))
  for key in ["t", "u", "s", "h", "r"] {
    tab.press(key)
    wait(1s)
    expect tab.screen() == screen and stored_save(tab) == save
  }

  key = each("z", "ctrl+z")
  for _ in 0..3 { tab.press(key) }
  click_all(tab, ["Hand it to Wen"])
  wait(3s)
  expect tab.texts(css(".bill dd")) == ["2", "2", "6"] and monday_caption(tab) == "★ 2 folds"
}

test "Undo's key gives back the towel as it lay, while it opens out or from any part of the record" {
  set_time_limit(2m)
  tab = open_at_last_ticket(each(1, 7))
  tab.set_frame_rate(4)
  before = (faces_on_top(tab), standing(tab))
  for focused in [none, some("Wind back the evening"), some("The chef’s")] {
    click_all(tab, ["Hint"])
    click_all(tab, ["Do it"])
    if focused is some(control) {
      wait(5s)
      tab.click(control)
    }

    tab.press("z")
    wait(5s)
    expect (faces_on_top(tab), standing(tab)) == before
  }
}

test "the closing screen's buttons fit its card, on a phone and on a laptop" {
  puzzle = Puzzle(each(2, 7))
  tab = open_after(puzzle.number, puzzle.route)
  for (width, height) in [(320, 640), (768, 1024), (1280, 800)] {
    tab.resize(width, height)
    card = tab.bounding_box(css(".bill"))
    buttons = tab.bounding_boxes(css(".bill footer > *"))
    expect buttons.size == 3 and buttons.all(button => encloses(card, button))
    expect not tab.overflows_horizontally(css(".bill footer"))
  }
}

// Winds the record back a ticket at a time, and returns the tickets whose stains came off.
fn wind_back(tab: BrowserTab) -> List<Text> {
  var removed = List<Text>()
  for left in reverse 0..12 {
    (moment, before) = (tab.texts(css(".moment"))[0], tab.texts(css(".stains small")))
    tab.type("Wind back the evening", "{left}")
    after = tab.texts(css(".stains small"))
    expect before[left] != "0 faces" and after[left..].all(reach => reach == "0 faces")
    expect after[..left].all(reach => reach != "0 faces")
    number = tab.texts(css(".stains span"))[left].cut('.').0
    expect moment == "After ticket {number}"
    removed.push(number)
  }

  removed
}

test "following the hints through a banquet earns no star, and it winds back as it was served" {
  set_time_limit(3m)
  tab = open_tab("/?banquet=1")
  tab.set_frame_rate(4)
  tab.click(css("#choose-bashir"))
  expect tab.is_disabled("Undo")
  for _ in 0..Puzzle(banquet_in(1)).route.size {
    click_all(tab, ["Hint"])
    tab.click("Do it")
  }

  wait(5s)
  expect tab.texts(css(".bill dd"))[..2] == ["6", "6"]
  expect wind_back(tab).join(" ") == "10 11 7 12 4 8 9 6 1 5 2 3"
  line = washing_line(tab)
  expect line[0] == "4 tickets" and line[7] == "6 folds"

  tab.reload()
  expect tab.is_visible("Closing time")
  tab.visit("/")
  expect tab.is_visible("Closing time") and tab.texts(css(".puzzle")) == ["Banquet, week 1"]
  click_all(tab, ["Undo"])
  expect up(tab) == "10. Wen" and washing_line(tab)[7] == "6 folds"
}

test "the player's towel and the chef's each wind back in their own order" {
  set_time_limit(2m)

  // The chef serves 7 and then 11 from the flat towel, and it works the other way round too.
  var moves: List<Move> = Puzzle(banquet_in(1)).route
  moves.swap(moves.size - 5, moves.size - 4)
  tab = open_after(banquet_in(1), moves)
  expect wind_back(tab)[..4] == ["10", "7", "11", "12"]
  tab.click("The chef’s")
  tab.type("Wind back the evening", "12")
  expect wind_back(tab)[..4] == ["10", "11", "7", "12"]
}

test "Sunday leads on to the banquet, and the banquet to the next Monday if there is one" {
  (number, label, address) = each(
    (PuzzleNumber(7), "On to the banquet", "/?banquet=1"),
    (banquet_in(1), "On to Monday", "/?evening=8"),
    (PuzzleNumber(364), "On to the banquet", "/?banquet=52"),
  )
  tab = open_after(number, Puzzle(number).route)
  tab.click(label)
  expect tab.address() == address and not tab.is_visible("Closing time")
}

test "the last banquet leads nowhere" {
  tab = open_after(banquet_in(52), Puzzle(banquet_in(52)).route)
  expect tab.texts(css(".bill footer > *")) == ["Undo", "Play again"]
}

test "a finished banquet's card fits a laptop, and its last sauce is just called wet" {
  tab = open_after(banquet_in(1), Puzzle(banquet_in(1)).route)
  tab.resize(1280, 800)
  card = tab.bounding_box(css(".bill"))
  expect card.y + card.height <= 800.0
  expect tab.texts(css("#rail small"))[10..] == ["wet, soaks 1 layer", "dried"]
}
