import test_tabs { css, open_tab, wait }
import ../helpers { click_all, drawn_patch, fold, hand, open_after, play_to_last_ticket, up }
import ../rules/calendar { banquet_in }
import ../rules/grid { Area }
import ../rules/puzzle { Puzzle }

with test_tabs

test "following the hints gets through a puzzle, even from a careless start" {
  set_time_limit(3m)
  tab = open_tab(each("/?evening=1", "/?evening=3", "/?evening=5", "/?banquet=2"))
  tab.set_frame_rate(4)
  tab.click(css(".order .primary"))
  click_all(tab, ["Fold the top row over", "Fold the left 2 columns over"])
  for _ in 0..90 {
    if tab.count(css(".order")) == 0 { break }
    click_all(tab, ["Hint"])
    tab.click(css(".advice button"))
    if tab.is_visible("Take back") { tab.click("Take back") }
  }

  wait(10s)
  expect tab.is_visible("Closing time")
}

test "a hint marks its patch or its arrow, and goes at the next move" {
  tab = open_tab("/")
  tab.press_in(css("#towel"), "right")
  click_all(tab, ["Hint"])
  expect tab.is_visible("Hand over the patch that I’ve marked.")
    and drawn_patch(tab) == [0, 0, 2, 2]
  click_all(tab, ["Do it"])
  expect tab.is_focused("Hint")
  click_all(tab, ["Turn over", "Hint"])
  expect tab.is_visible("Fold the left 2 columns over.")
  expect tab.attribute(css(".hinted"), "aria-label") == "Fold the left 2 columns over"
  click_all(tab, ["Undo"])
  expect tab.count(css(".advice")) == 0 and tab.count(css(".hinted")) == 0
}

test "at a dead end, the chef offers the latest ticket that can still be got through" {
  tab = open_tab("/")
  play_to_last_ticket(tab)
  click_all(tab, ["Unfold", "Turn over", "Fold the top 2 rows over", "Hint"])
  expect tab.texts(css(".chart .clean")) == ["4 of 32 clean"]
  expect tab.is_visible("I can’t see a way to finish from here.")
  click_all(tab, ["Back to ticket 4", "Take back"])
  expect tab.count(css(".stamp")) == 3 and tab.texts(css(".score b")) == ["1 fold"]
}

test "a move that's made while the chef is thinking cancels the hint" {
  tab = open_tab("/")
  tab.click("Hint")
  expect tab.is_visible("The chef is having a look…")
  click_all(tab, ["Turn over"])
  expect tab.count(css(".advice")) == 0
}

test "a hint doesn't lead back through moves that the player has taken back" {
  tab = open_tab("/")
  click_all(tab, ["Fold the top row over", "Unfold", "Hint"])
  click_all(tab, if each(true, false) { ["Start over", "Fresh towel"] } else { ["Undo", "Undo"] })
  click_all(tab, ["Hint"])
  expect tab.texts(css(".advice q")) == ["Hand over the patch that I’ve marked."]
}

test "a player who has only to hand over the last patch is told to" {
  tab = if each(true, false) {
    open_after(108, [
      hand(0, 0, 3, 1), :turn_over, fold(:bottom, 2), fold(:left, -3), hand(-3, 0, 2, 2), :unfold,
      :unfold, :turn_over, hand(0, 3, 3, 1), fold(:bottom, 1), hand(0, 0, 4, 1), :unfold,
      fold(:top, 1), hand(3, 1, 2, 3), fold(:left, 4), fold(:bottom, 2),
    ])
  } else {
    open_after(36, [
      hand(0, 0, 4, 1), fold(:left, 1), hand(1, 0, 1, 3), hand(2, 1, 2, 2), fold(:bottom, 3),
      fold(:top, 1),
    ])
  }

  expect not tab.is_disabled(css(".order .primary"))
  click_all(tab, ["Hint"])
  expect tab.texts(css(".advice q")) == ["Hand over the patch that I’ve marked."]
}

test "the chef doesn't vouch for a patch that the player has moved" {
  tab = open_tab("/")
  click_all(tab, ["Hint"])
  tab.press_in(css("#towel"), "right")
  expect drawn_patch(tab) == [1, 0, 2, 2] and tab.texts(css(".advice q")) == []

  click_all(tab, ["Hint"])
  expect drawn_patch(tab) == [0, 0, 2, 2]
  expect tab.texts(css(".advice q")) == ["Hand over the patch that I’ve marked."]
}

// The chef starts the first banquet with Odile's ticket 3, and then folds for Bashir's ticket 2.
test "at a banquet, a hint chooses the cook, and doesn't vouch for the patch with another" {
  tab = open_tab("/?banquet=1")
  click_all(tab, ["Hint"])
  expect up(tab) == "3. Odile" and drawn_patch(tab) == [0, 0, 3, 1]
  expect tab.texts(css(".advice q")) == ["Hand Odile the patch that I’ve marked."]
  tab.press("w")
  expect tab.texts(css(".advice q")) == []

  click_all(tab, ["Hint"])
  click_all(tab, ["Do it"])
  expect up(tab) == "1. Wen"
  click_all(tab, ["Hint"])
  expect up(tab) == "2. Bashir" and tab.is_visible("Fold the top 3 rows over.")
}

test "going back at a banquet names the first hand-over that's taken back, and chooses its cook" {
  set_time_limit(2m)

  // After the chef's first ten, Bashir's ticket 11 spoils what the last ticket needed.
  route = Puzzle(banquet_in(1)).route
  tab = open_after(
    banquet_in(1),
    route[..route.size - 4] + [
      :turn_over,
      fold(:left, 1),
      fold(:right, 3),
      :serve(10, Area { left: 0, top: 3, right: 2, bottom: 5 }),
    ],
  )
  click_all(tab, ["Hint"])
  click_all(tab, ["Back to ticket 11", "Take back"])
  expect up(tab) == "11. Bashir" and tab.count(css(".stamp")) == 10
}
