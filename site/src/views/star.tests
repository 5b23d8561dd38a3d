// Who earns a star, and what hangs on the washing line.
import test_tabs { css, open_tab, wait }
import ../helpers {
  click_all, finish_monday, monday_caption, open_at_last_ticket, open_washing_line, open_with_save,
  says_with_hints, stored_save, washing_line,
}
import ../rules/calendar { banquet_in }

with test_tabs

test "the short game earns a star without hints" {
  tab = open_tab("/")
  always(() => not says_with_hints(tab), () => finish_monday(tab))
  expect monday_caption(tab) == "★ 2 folds"
}

test "one hint costs the star but not the best, and the next attempt can earn it" {
  tab = open_tab("/")
  click_all(tab, ["Hint"])
  always(() => says_with_hints(tab), () => finish_monday(tab))
  expect tab.is_visible("Closing time") and monday_caption(tab) == "2 folds"
  tab.reload()
  expect says_with_hints(tab) and monday_caption(tab) == "2 folds"
  open_washing_line(tab)
  wait(1s)
  expect tab.count(css(".week .mess-caramel")) == 6

  click_all(tab, ["Close", "Play again"])
  expect not says_with_hints(tab) and monday_caption(tab) == "2 folds"
  finish_monday(tab)
  expect monday_caption(tab) == "★ 2 folds"
}

test "a banquet earns a star, which outlasts a hinted finish" {
  set_time_limit(2m)
  tab = open_at_last_ticket(banquet_in(1))
  tab.set_frame_rate(4)
  click_all(tab, ["Hand it to Wen"])
  expect washing_line(tab)[7] == "★ 6 folds"
  tab.press("z")
  click_all(tab, ["Hint"])
  click_all(tab, ["Do it"])
  tab.reload()
  expect tab.is_visible("Closing time") and says_with_hints(tab)
  expect washing_line(tab)[7] == "★ 6 folds"
}

test "a hinted game's folds don't win a star for an unhinted one that took too many" {
  tab = open_tab("/")
  for is_hinted in each([true, false], [false, true]) {
    click_all(tab, if is_hinted { ["Hint"] } else { ["Fold the top row over", "Unfold"] })
    finish_monday(tab)
    tab.click("Play again")
  }

  expect monday_caption(tab) == "2 folds"
}

test "a game that was saved before hints counted is unhinted" {
  moves = [
    `{"hand_over":{"left":0,"top":0,"right":2,"bottom":2}}`,
    `"turn_over"`,
    `{"fold":{"edge":"left","line":-2}}`,
    `{"hand_over":{"left":-2,"top":0,"right":0,"bottom":2}}`,
    `"unfold"`,
    `{"hand_over":{"left":-4,"top":0,"right":-1,"bottom":2}}`,
    `{"fold":{"edge":"bottom","line":2}}`,
  ].join(",")
  tab = open_with_save(
    `{"latest":1,"in_progress":[[1,[`
      + moves
      + `]]],"best":[],"banquets_in_progress":[],"best_banquets":[]}`
  )
  expect tab.texts(css(".score")) == ["2 folds · the chef took 2"]
  click_all(tab, ["Hand it to Wen"])
  expect monday_caption(tab) == "★ 2 folds"
}

test "a hinted best is saved apart from the bests that an earlier release gives stars for" {
  tab = open_tab("/")
  click_all(tab, ["Hint"])
  finish_monday(tab)
  text = stored_save(tab) else panic("nothing was saved")
  expect text.contains(`"best":[],`) and text.contains(`"best_with_hints":[[1,`)
}

test "the help and the washing line say what a star takes" {
  tab = open_tab("/")
  tab.click(each("How to play", "Monday, week 1"))
  expect tab.has_text(css("dialog"), "A star takes the chef’s folds or fewer, and no hints.")
}
