// What a yes may cost, when another tab is playing too.
import test_tabs { BrowserTab, css, open_tab }
import ../helpers { click_all, short_game, standing }

with test_tabs

const seven_moves = "3 served, 2 folds, 12 of 32 clean"

fn open_at_start_over() -> BrowserTab {
  tab = open_tab("/?evening=1")
  click_all(tab, ["Hand it to Wen", "Start over"])
  tab
}

test "a yes to Start over lapses if another tab has played on, and holds when it's asked again" {
  first = open_at_start_over()
  second = open_tab("/?evening=1")
  for label in short_game[1..7] { click_all(second, [label]) }
  click_all(first, ["Fresh towel"])
  for tab in [first, second] {
    expect standing(tab) == seven_moves
    tab.reload()
    expect standing(tab) == seven_moves
  }

  click_all(first, ["Start over", "Fresh towel"])
  expect standing(first) == "0 served, 0 folds, 32 of 32 clean"
}

test "another tab's move in another evening doesn't stop a fresh start" {
  first = open_at_start_over()
  second = open_tab("/?evening=2")
  click_all(second, ["Turn over"])
  click_all(first, ["Fresh towel"])
  for tab in [first, second] { tab.reload() }
  expect standing(first) == "0 served, 0 folds, 32 of 32 clean"
  expect second.count(css("#towel .back")) == 16
}
