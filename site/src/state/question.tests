// What a yes may cost, when another tab is playing too.
import test_tabs { BrowserTab, css, open_tab }
import ../helpers {
  click_all, fold, open_after, says_it_cant_save, says_with_hints, short_game, standing,
}
import ../rules/evening { Evening }

with test_tabs

const seven_moves = "3 served, 2 folds, 12 of 32 clean"

fn open_at_start_over() -> BrowserTab {
  tab = open_tab("/?evening=1")
  click_all(tab, ["Hand it to Wen", "Start over"])
  tab
}

test "a yes to Start over lapses if another tab has played on, and holds when it's asked again" {
  first = open_at_start_over()
  second = open_tab("/?evening=1")
  for label in short_game[1..7] { click_all(second, [label]) }
  click_all(first, ["Fresh towel"])
  for tab in [first, second] {
    expect standing(tab) == seven_moves
    tab.reload()
    expect standing(tab) == seven_moves
  }

  click_all(first, ["Start over", "Fresh towel"])
  expect standing(first) == "0 served, 0 folds, 32 of 32 clean"
}

test "another tab's move in another evening doesn't stop a fresh start" {
  first = open_at_start_over()
  second = open_tab("/?evening=2")
  click_all(second, ["Turn over"])
  click_all(first, ["Fresh towel"])
  for tab in [first, second] { tab.reload() }
  expect standing(first) == "0 served, 0 folds, 32 of 32 clean"
  expect second.count(css("#towel .back")) == 16
}

table Question   | label: Str         | accept: Str   | outcome: Str {
  start_over     | "Start over"       | "Fresh towel" | "0 served, 0 folds, 32 of 32 clean"
  back_to_ticket | "Back to ticket 4" | "Take back"   | "3 served, 1 fold, 18 of 32 clean"
}

type Deed = move | undo | start_over | hint | play_elsewhere

fn carry_out(tab: BrowserTab, deed: Deed) {
  match deed {
    :move | :undo => tab.press(if deed == :move { "t" } else { "z" })
    :start_over => click_all(tab, ["Start over", "Fresh towel"])
    :hint => click_all(tab, ["Hint"])
    :play_elsewhere => open_tab("/?evening=2").press("t")
  }
}

test "any yes holds just when no other tab has moved, undone or started over in that puzzle" {
  set_time_limit(3m)
  question = each(Question.start_over, Question.back_to_ticket)
  deeds: List<Deed> = each(
    [:move],
    [:undo],
    [:start_over],
    [:move, :undo],
    [:undo, :move],
    [:hint],
    [:play_elsewhere],
  )

  // This is a dead end, and its last move is a turn, which another tab can undo and make again.
  dead_end = [:unfold, :turn_over, fold(:bottom, 2), :turn_over]
  tab = open_after(1, Evening(1).route[..7] + dead_end)
  other = open_tab("/?evening=1")
  tab.set_storage_full(each(false, true))
  if question == :back_to_ticket {
    click_all(tab, ["Hint"])
  } else {
    click_all(tab, ["Undo", "Turn over"])
  }

  tab.set_storage_full(false)
  click_all(tab, [question.label])
  for deed in deeds { carry_out(other, deed) }

  before = (standing(tab), tab.stored(:local, "last-clean-towel"))
  click_all(tab, [question.accept])
  if deeds.any(deed => deed is :move | :undo | :start_over) {
    expect (standing(tab), tab.stored(:local, "last-clean-towel")) == before
  } else {
    expect standing(tab) == question.outcome
  }
}

fn has_had_no_hint(tab: BrowserTab) -> Bool {
  tab.count(css(".advice")) == 0 and not says_with_hints(tab)
}

test "a hint that would drop unsaved moves asks first, and neither answer gives a hint" {
  (first, second) = (open_tab("/?evening=1"), open_tab("/?evening=1"))
  first.set_storage_full(true)
  for label in short_game[..7] { click_all(first, [label]) }
  first.set_storage_full(false)
  click_all(second, ["Turn over"])
  save = second.stored(:local, "last-clean-towel")

  click_all(first, ["Hint"])
  expect standing(first) == seven_moves
  expect first.has_text(css("dialog"), "Another tab has played on in Monday, week 1")
  click_all(first, ["Cancel"])
  expect standing(first) == seven_moves and says_it_cant_save(first) and has_had_no_hint(first)
  expect first.stored(:local, "last-clean-towel") == save and first.is_focused("Hint")

  click_all(first, ["Hint"])
  click_all(first, ["Show saved game"])
  expect first.count(css("#towel .back")) == 16 and first.count(css(".stamp")) == 0
  expect has_had_no_hint(first) and has_had_no_hint(second) and not says_it_cant_save(first)

  click_all(first, ["Hint"])
  expect first.count(css("dialog")) == 0 and first.is_visible("Do it") and says_with_hints(first)
}
