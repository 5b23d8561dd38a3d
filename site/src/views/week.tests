import json
import test_tabs { css, open_tab, wait }
import ../helpers {
  click_all, click_day, finish_monday, fold, go_to, hand, monday_caption, open_after,
  open_washing_line, open_with_save, washing_line,
}
import ../rules/logbook { Logbook }
import ../rules/puzzle { Puzzle }
import ../rules/service { Move }

with test_tabs

test "the washing line keeps the best towel of each evening" {
  tab = open_tab("/")
  expect monday_caption(tab) == "4 tickets"
  click_all(tab, ["Fold the top row over", "Unfold"])
  expect monday_caption(tab) == "under way"
  finish_monday(tab)
  expect monday_caption(tab) == "3 folds"

  tab.click("Play again")
  finish_monday(tab)
  expect monday_caption(tab) == "★ 2 folds"

  click_all(tab, ["Play again", "Fold the top row over", "Unfold"])
  finish_monday(tab)
  expect monday_caption(tab) == "★ 2 folds"
  open_washing_line(tab)
  wait(1s)
  expect tab.count(css(".week .mess-caramel")) == 6
}

test "a saved best that can't be played isn't shown, and gives way to a real game" {
  best = each("", `"unfold"`, `{"fold":{"edge":"top","line":1}}`)
  tab = open_with_save(`{"latest":1,"in_progress":[],"best":[[1,[` + best + `]]]}`)
  before = monday_caption(tab)
  finish_monday(tab)
  expect [before, monday_caption(tab)] == ["4 tickets", "★ 2 folds"]
}

// Six of the chef's moves serve three tickets in one fold, which would beat the chef.
test "a saved best that stops short of the last ticket isn't shown, and gives way to a real game" {
  best = json.encode(Puzzle(1).route[..each(1..=7)].list())
  tab = open_with_save(`{"latest":1,"in_progress":[],"best":[[1,` + best + `]]}`)
  before = monday_caption(tab)
  finish_monday(tab)
  expect [before, monday_caption(tab)] == ["4 tickets", "★ 2 folds"]
}

// A game of evening 12, on which the chef takes 7 folds.
fn five_folds() -> List<Move> {
  [
    hand(0, 0, 4, 1), fold(:left, 2), hand(2, 0, 2, 3), :unfold, hand(0, 1, 3, 2),
    fold(:left, 2), fold(:right, 3), hand(2, 0, 1, 4), :unfold, :unfold, hand(1, 3, 4, 1),
    fold(:left, 2), fold(:right, 5), hand(3, 3, 2, 1), :unfold, :unfold, hand(4, 0, 2, 3),
  ]
}

test "beating the chef earns a star, and starting again doesn't lose it" {
  tab = open_after(12, five_folds())
  expect tab.texts(css(".score")) == ["5 folds · the chef took 7"]
  expect tab.is_visible("Everyone fed, in fewer folds than the chef. Best not mention it.")

  click_all(tab, ["Play again", "Fold the top row over"])
  click_all(tab, ["Friday, week 2"])
  expect tab.texts(css(".week li:nth-child(5) small")) == ["★ 5 folds"]
}

test "any evening can be chosen, within the year" {
  tab = open_tab("/")
  open_washing_line(tab)
  expect tab.is_disabled("Previous week")
  tab.click("Next week")
  click_day(tab, :wednesday)
  expect tab.texts(css(".puzzle")) == ["Wednesday, week 2"] and tab.count(css(".week")) == 0
  expect tab.count(css("#towel .square")) == 20

  tab.visit("/?evening=358")
  open_washing_line(tab)
  expect tab.is_visible("Week 52") and tab.is_disabled("Next week")
}

test "each banquet hangs after its Sunday, and none is locked" {
  tab = open_tab("/?evening=358")
  open_washing_line(tab)
  expect tab.texts(css(".week li b"))[6..] == ["Sunday", "Banquet"]
  expect tab.texts(css(".week li small"))[7] == "12 tickets"
  click_day(tab, :banquet)
  expect tab.address() == "/?banquet=52" and tab.count(css("#rail li")) == 12

  tab.click("Banquet, week 52")
  expect tab.is_visible("Week 52") and tab.texts(css(".week [aria-current] b")) == ["Banquet"]
}

test "moving to a smaller towel forgets a square that it doesn't have" {
  tab = open_tab("/?evening=4")
  tab.click("front F4: clean")
  go_to(tab, :monday)
  expect tab.texts(css(".inspection")) == ["Point at any square to read its stains."]
}

test "a star is earned and kept beside a hinted best that took fewer folds" {
  puzzle = Puzzle(12)
  var logbook = Logbook()
  for is_hinted in each([true, false], [false, true]) {
    game = puzzle.after(if is_hinted { five_folds() } else { puzzle.route })
    expect logbook.start_over(puzzle, logbook.game_in(puzzle))
    if is_hinted { expect logbook.note_hint(puzzle, game) }
    expect logbook.note(puzzle, game, logbook.attempt_at(12), game)
  }

  expect washing_line(open_with_save(json.encode(logbook)))[4] == "★ 5 folds"
}
