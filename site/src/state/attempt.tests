// When an attempt is hinted, and when it ends.
import test_tabs { css, open_tab, wait }
import ../helpers { click_all, finish_monday, says_with_hints, washing_line }

with test_tabs

test "an attempt stays hinted through Undo and a reload, until the player starts over" {
  tab = open_tab("/")
  expect tab.is_disabled("Start over")
  click_all(tab, ["Hint"])
  click_all(tab, ["Hand it to Wen", "Undo"])
  tab.reload()
  expect tab.is_disabled("Undo")
  expect tab.texts(css(".score")) == ["0 folds · the chef took 2 · with hints"]

  click_all(tab, ["Start over", "Cancel"])
  expect says_with_hints(tab)
  click_all(tab, ["Start over", "Fresh towel"])
  expect not says_with_hints(tab) and tab.is_disabled("Start over")
  tab.reload()
  expect tab.texts(css(".score")) == ["0 folds · the chef took 2"] and tab.is_disabled("Start over")
}

test "a hint marks only its own puzzle, which isn't then under way or the one played last" {
  (address, place, caption) =
    each(("/?evening=2", 1, "5 tickets"), ("/?banquet=1", 7, "12 tickets"))
  tab = open_tab("/?evening=1")
  tab.click("Turn over")
  tab.visit(address)
  click_all(tab, ["Hint"])
  expect washing_line(tab)[place] == caption

  tab.visit("/")
  expect tab.address() == "/?evening=1" and not says_with_hints(tab)
  tab.click(css(".evening"))
  tab.click(css(".week li:nth-child({place + 1}) a"))
  expect tab.address() == address and says_with_hints(tab)
  tab.back()
  expect not says_with_hints(tab)
}

test "starting over with no moves takes the hint away, and asking again marks the new attempt" {
  tab = open_tab(each("/?evening=1", "/?banquet=1"))
  click_all(tab, ["Hint"])
  expect tab.is_visible("Do it")
  click_all(tab, ["Start over", "Fresh towel"])
  expect not tab.is_visible("Do it") and not says_with_hints(tab)

  click_all(tab, ["Hint"])
  expect tab.is_visible("Do it")
  tab.reload()
  expect says_with_hints(tab)
}

test "a hint that's canceled before it shows doesn't count" {
  tab = open_tab("/")
  tab.press("h")
  expect tab.is_visible("The chef is having a look…") and not says_with_hints(tab)
  click_all(tab, ["Turn over"])
  tab.reload()
  expect not says_with_hints(tab)
}

test "being sent back is a hint, and going back doesn't end the attempt" {
  tab = open_tab("/")
  click_all(tab, ["Hand it to Wen", "Fold the right 2 columns over", "Hand it to Bashir", "Unfold"])
  click_all(tab, ["Fold the top 2 rows over", "Unfold", "Turn over", "Fold the top 2 rows over"])
  click_all(tab, ["Hint"])
  expect tab.is_visible("I can’t see a way to finish from here.") and says_with_hints(tab)
  tab.click(css(".advice button"))
  click_all(tab, ["Take back"])
  tab.reload()
  expect says_with_hints(tab)
}

test "the score says so at closing time too, until Play again" {
  tab = open_tab("/")
  click_all(tab, ["Hint"])
  finish_monday(tab)
  expect tab.is_visible("Closing time") and says_with_hints(tab)
  click_all(tab, ["Undo"])
  click_all(tab, ["Hand it to Wen"])
  wait(3s)
  expect says_with_hints(tab)
  click_all(tab, ["Play again"])
  expect not says_with_hints(tab)
}
