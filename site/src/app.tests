import test_tabs { css, open_tab, wait }
import ./helpers {
  click_all, drawn_patch, hold_key, monday_caption, says_with_hints, short_game, standing,
}

with test_tabs

test "the first evening goes as README.md shows" {
  tab = open_tab("/?evening=1")
  for at, clean in [28, 28, 28, 24, 24, 18, 12] {
    click_all(tab, [short_game[at]])
    expect tab.texts(css(".chart .clean")) == ["{clean} of 32 clean"]
  }

  tab.click(short_game[7])
  wait(3s)
  expect tab.is_visible("Everyone fed, fold for fold with the chef.")
  expect tab.texts(css(".bill dd"))[2] == "6" and monday_caption(tab) == "★ 2 folds"
}

test "the keys that the help lists do what it says, and rest while it's open" {
  tab = open_tab("/")
  tab.click("How to play")
  tab.press("s")
  tab.click("Yes, chef")
  expect tab.count(css(".stamp")) == 0

  for key in ["s", "t"] { tab.press(key) }
  click_all(tab, ["Fold the left 2 columns over"])
  for key in ["s", "u", "r"] { tab.press(key) }
  wait(1s)
  expect tab.count(css(".stamp")) == 2 and drawn_patch(tab) == [-4, 0, 2, 3]
  tab.press("z")
  expect not tab.is_disabled("Unfold")
  tab.press("h")
  wait(1s)
  expect tab.is_visible("Open your last fold.")
}

test "holding Z down takes back one move after another" {
  tab = open_tab("/?evening=1")
  click_all(tab, short_game[..4])
  expect tab.count(css(".stamp")) == 2
  hold_key(tab, "z", repeats: 5)
  expect standing(tab) == "0 served, 0 folds, 32 of 32 clean" and tab.is_disabled("Undo")
}

test "the page says when too little clean cloth is left for the tickets" {
  tab = open_tab("/")
  click_all(tab, ["Hand it to Wen", "Fold the right 2 columns over", "Hand it to Bashir", "Unfold"])
  click_all(tab, ["Fold the top 2 rows over"])
  expect tab.texts(css(".chart .clean")) == ["12 of 32 clean"]
  expect not tab.has_text(css(".caption"), "the cooks need")
  click_all(tab, ["Unfold", "Turn over", "Fold the top 2 rows over"])
  expect tab.is_visible(
    "The towel has 8 clean faces, and the cooks need 12. Undo, or ask for a hint."
  )
}

test "the busiest evening fits a phone, a tablet and a laptop" {
  tab = open_tab("/?evening=7")
  for (width, height) in [(360, 740), (768, 1024), (1024, 768)] {
    tab.resize(width, height)
    expect not tab.overflows_horizontally(css("html"))
      and not tab.overflows_horizontally(css("main"))
    expect tab.bounding_box(css("#towel")).width > 300.0
  }
}

test "nothing that's clicked at random breaks the page" {
  set_time_limit(3m)
  tab = open_tab(each("/?evening=1", "/?evening=3", "/?banquet=1"))
  tab.set_frame_rate(4)
  tab.run_random_steps(60)
}

test "the score's note about hints doesn't push the top bar onto another line" {
  tab = open_tab("/?evening=255")
  sizes = [(360, 740), (768, 1024), (1220, 800), (1250, 800)]
  var heights = List<F64>()
  for (width, height) in sizes {
    tab.resize(width, height)
    heights.push(tab.bounding_box(css(".bar")).height)
  }

  click_all(tab, ["Hint"])
  expect says_with_hints(tab)
  for at, (width, height) in sizes {
    tab.resize(width, height)
    expect tab.bounding_box(css(".bar")).height == heights[at]
  }
}
