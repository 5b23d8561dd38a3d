// The questions that come before moves are dropped: what a yes may cost, and when it lapses.
import test_tabs { BrowserTab, css, open_tab, wait }
import ../helpers {
  click_all, faces_on_top, fold, go_to, open_after, play_to_last_ticket, save_after,
  says_it_cant_save, says_with_hints, short_game, standing, store_save, stored_save, up,
}
import ../rules/calendar { Day }
import ../rules/puzzle { Puzzle }

with test_tabs

const seven_moves = "3 served, 2 folds, 12 of 32 clean"

test "starting over asks first" {
  tab = open_tab("/")
  click_all(tab, ["Hand it to Wen", "Start over", "Cancel"])
  expect tab.count(css(".stamp")) == 1
  click_all(tab, ["Start over", "Fresh towel"])
  tab.reload()
  expect tab.count(css(".stamp")) == 0
}

fn open_at_start_over() -> BrowserTab {
  tab = open_tab("/?evening=1")
  click_all(tab, ["Hand it to Wen", "Start over"])
  tab
}

test "a yes to Start over lapses if another tab has played on, and holds when it's asked again" {
  first = open_at_start_over()
  second = open_tab("/?evening=1")
  click_all(second, short_game[1..7])
  click_all(first, ["Fresh towel"])
  for tab in [first, second] {
    expect standing(tab) == seven_moves
    tab.reload()
    expect standing(tab) == seven_moves
  }

  click_all(first, ["Start over", "Fresh towel"])
  expect standing(first) == "0 served, 0 folds, 32 of 32 clean"
}

test "another tab's move in another evening doesn't stop the player from starting over" {
  first = open_at_start_over()
  second = open_tab("/?evening=2")
  click_all(second, ["Turn over"])
  click_all(first, ["Fresh towel"])
  for tab in [first, second] { tab.reload() }
  expect standing(first) == "0 served, 0 folds, 32 of 32 clean"
  expect second.count(css("#towel .back")) == 16
}

test "choosing a cook in another tab isn't a move, so a yes to Start over holds" {
  first = open_tab("/?banquet=1")
  click_all(first, ["Hand it to Wen", "Start over"])
  second = open_tab("/?banquet=1")
  second.click(css("#choose-odile"))
  expect up(second) == "3. Odile"
  click_all(first, ["Fresh towel"])
  expect first.count(css(".stamp")) == 0 and up(first) == "1. Wen"
  first.reload()
  expect first.count(css(".stamp")) == 0 and up(first) == "1. Wen"
}

// Opens evening 1 at a dead end, with the question about going back on show.
fn open_at_going_back() -> BrowserTab {
  tab = open_tab("/?evening=1")
  play_to_last_ticket(tab)
  click_all(tab, ["Unfold", "Turn over", "Fold the bottom 2 rows over", "Hint"])
  click_all(tab, ["Back to ticket 4"])
  tab
}

test "going back asks first, and declining changes nothing" {
  tab = open_at_going_back()
  expect tab.has_text(
    css("dialog"),
    "This takes back 4 moves, and the chef may have missed a way to finish from here.",
  )
  if each(true, false) { tab.click("Cancel") } else { tab.press("escape") }
  expect standing(tab) == "3 served, 3 folds, 4 of 32 clean" and tab.is_focused("Back to ticket 4")
  tab.reload()
  expect standing(tab) == "3 served, 3 folds, 4 of 32 clean"

  click_all(tab, ["Hint"])
  click_all(tab, ["Back to ticket 4", "Take back"])
  expect standing(tab) == "3 served, 1 fold, 18 of 32 clean" and tab.is_focused("Hint")
}

test "a yes to Back to ticket lapses if another tab changes the game while the question is up" {
  tab = open_at_going_back()
  other = open_tab("/?evening=1")
  changes: List<Text> = each(
    ["Unfold"],
    ["Undo"],
    ["Unfold", "Undo"],
    ["Undo", "Turn over"],
    ["Start over", "Fresh towel"],
  )
  for label in changes { click_all(other, [label]) }
  before = (tab.texts(css(".score")), stored_save(tab))
  click_all(tab, ["Take back"])
  expect (tab.texts(css(".score")), stored_save(tab)) == before
  expect tab.count(css(".advice")) == 0
}

test "a yes to Back to ticket lapses at another tab's change that this tab didn't hear of" {
  tab = open_at_going_back()
  route = Puzzle(1).route
  changed = save_after(1, route[..each(7, 8)])
  store_save(tab, changed, is_heard: false)
  click_all(tab, ["Take back"])
  expect standing(tab) == "3 served, 3 folds, 4 of 32 clean"
  expect stored_save(tab) == changed
}

test "a yes to Back to ticket lapses if another tab reaches the same position in a new attempt" {
  tab = open_at_going_back()
  other = open_tab("/?evening=1")
  click_all(other, ["Start over", "Fresh towel"])
  play_to_last_ticket(other)
  click_all(other, ["Unfold", "Turn over", "Fold the bottom 2 rows over"])
  click_all(tab, ["Take back"])
  expect standing(tab) == "3 served, 3 folds, 4 of 32 clean"
}

test "another tab's move in another evening doesn't stop the player from going back" {
  tab = open_at_going_back()
  open_tab("/?evening=2").click("Turn over")
  click_all(tab, ["Take back"])
  expect standing(tab) == "3 served, 1 fold, 18 of 32 clean"
}

table Question   | label: Str         | accept: Str   | outcome: Str {
  start_over     | "Start over"       | "Fresh towel" | "0 served, 0 folds, 32 of 32 clean"
  back_to_ticket | "Back to ticket 4" | "Take back"   | "3 served, 1 fold, 18 of 32 clean"
}

type Deed = move | undo | start_over | hint | play_elsewhere

fn carry_out(tab: BrowserTab, deed: Deed) {
  match deed {
    :move | :undo => tab.press(if deed == :move { "t" } else { "z" })
    :start_over => click_all(tab, ["Start over", "Fresh towel"])
    :hint => click_all(tab, ["Hint"])
    :play_elsewhere => open_tab("/?evening=2").press("t")
  }
}

// Its last move is a turn, which another tab can undo and make again.
fn open_at_dead_end() -> BrowserTab {
  open_after(1, Puzzle(1).route[..7] + [:unfold, :turn_over, fold(:bottom, 2), :turn_over])
}

test "any yes holds just when no other tab has moved, undone or started over in that puzzle" {
  set_time_limit(3m)
  question = each(Question.start_over, Question.back_to_ticket)
  deeds: List<Deed> = each(
    [:move],
    [:undo],
    [:start_over],
    [:move, :undo],
    [:undo, :move],
    [:hint],
    [:play_elsewhere],
  )

  tab = open_at_dead_end()
  other = open_tab("/?evening=1")
  tab.set_storage_full(each(false, true))
  if question == :back_to_ticket {
    click_all(tab, ["Hint"])
  } else {
    click_all(tab, ["Undo", "Turn over"])
  }

  tab.set_storage_full(false)
  click_all(tab, [question.label])
  for deed in deeds { carry_out(other, deed) }

  before = (standing(tab), stored_save(tab))
  click_all(tab, [question.accept])
  if deeds.any(deed => deed is :move | :undo | :start_over) {
    expect (standing(tab), stored_save(tab)) == before
  } else {
    expect standing(tab) == question.outcome
  }
}

fn has_had_no_hint(tab: BrowserTab) -> Bool {
  tab.count(css(".advice")) == 0 and not says_with_hints(tab)
}

test "a hint that would drop unsaved moves asks first, and neither answer gives a hint" {
  (first, second) = (open_tab("/?evening=1"), open_tab("/?evening=1"))
  first.set_storage_full(true)
  click_all(first, short_game[..7])
  first.set_storage_full(false)
  click_all(second, ["Turn over"])
  save = stored_save(second)

  click_all(first, ["Hint"])
  expect standing(first) == seven_moves
  expect first.has_text(css("dialog"), "Another tab has played on in Monday, week 1")
  click_all(first, ["Cancel"])
  expect standing(first) == seven_moves and says_it_cant_save(first) and has_had_no_hint(first)
  expect stored_save(first) == save and first.is_focused("Hint")

  click_all(first, ["Hint"])
  click_all(first, ["Show saved game"])
  expect first.count(css("#towel .back")) == 16 and first.count(css(".stamp")) == 0
  expect has_had_no_hint(first) and has_had_no_hint(second) and not says_it_cant_save(first)

  click_all(first, ["Hint"])
  expect first.count(css("dialog")) == 0 and first.is_visible("Do it") and says_with_hints(first)
}

test "unsaved moves, in any puzzle, go only at a yes to a question that names it" {
  set_time_limit(3m)
  label = each("Hint", "Start over", "Back to ticket 4")
  at_stake = each(Day.monday, Day.tuesday)
  (is_outplayed_first, says_yes) = each((true, true), (true, false), (false, true))
  tab = open_at_dead_end()
  other = open_tab("/?evening={Int(at_stake) + 1}")
  go_to(tab, at_stake)
  tab.set_storage_full(true)
  click_all(tab, ["Turn over", "Turn over"])
  unsaved = standing(tab)
  go_to(tab, :monday)
  if label == "Back to ticket 4" { click_all(tab, ["Hint"]) }
  tab.set_storage_full(false)

  // Otherwise it's while the chef is thinking, or the question is up.
  if not is_outplayed_first { tab.click(label) }
  other.click("Fold the top row over")
  if is_outplayed_first { tab.click(label) }
  wait(1s)
  is_named = tab.count(css("dialog"), showing: "Another tab has played on in {at_stake.title}") == 1
  if tab.count(css("dialog")) == 1 {
    tab.click(if says_yes { css("dialog button:last-child") } else { "Cancel" })
  }

  wait(1s)
  go_to(tab, at_stake)
  expect standing(tab) == if is_named and says_yes { standing(other) } else { unsaved }
  expect is_named == (is_outplayed_first or label == "Hint")
  if label == "Hint" { expect has_had_no_hint(open_tab("/?evening=1")) }
}

test "Hint names each puzzle that's outplayed, and a yes saves the unsaved moves of the others" {
  (first, second) = (open_tab("/?evening=1"), open_tab("/?evening=1"))
  first.set_storage_full(true)
  click_all(first, ["Turn over"])
  for day in [Day.banquet, :tuesday] {
    go_to(first, day)
    click_all(first, ["Turn over"])
  }

  first.set_storage_full(false)
  click_all(second, ["Fold the top row over"])
  go_to(second, :banquet)
  click_all(second, ["Fold the top row over"])
  click_all(first, ["Hint"])
  expect first.is_visible(
    "Another tab has played on in Monday, week 1 and Banquet, week 1, so your unsaved moves there will be lost."
  )

  click_all(first, ["Show saved game"])
  for is_reloaded in [false, true] {
    if is_reloaded { first.reload() }
    expect first.address() == "/?evening=2" and first.count(css("#towel .back")) == 16
    expect has_had_no_hint(first) and first.count(css(".unsaved, .unsaved-tag")) == 0
  }

  for day in [Day.monday, :banquet] {
    go_to(first, day)
    expect first.texts(css(".score b")) == ["1 fold"]
  }
}

test "Hint asks first in a tab that slept while another took its moves back and played on" {
  tab = open_tab("/?evening=1")
  click_all(tab, ["Hand it to Wen"])
  store_save(tab, save_after(1, [:turn_over]), is_heard: false)
  click_all(tab, ["Hint"])
  expect tab.count(css(".stamp")) == 1
  click_all(tab, ["Show saved game"])
  expect tab.count(css("#towel .back")) == 16 and has_had_no_hint(tab)
}

test "Hint doesn't ask when no unsaved move is at stake" {
  (tab, other) = (open_tab("/?evening=1"), open_tab("/?evening=2"))
  click_all(other, ["Turn over"])
  tab.set_storage_full(true)
  click_all(tab, ["Turn over"])
  tab.set_storage_full(false)
  click_all(other, ["Undo", "Fold the top row over"])

  // The other tab makes the very same move on Monday, and may go further.
  turns = each(0..=2)
  go_to(other, :monday)
  for _ in 0..turns { other.press("t") }
  click_all(tab, ["Hint"])
  expect tab.count(css("dialog")) == 0 and not says_it_cant_save(tab)
  expect has_had_no_hint(tab) == (turns == 2) and faces_on_top(tab) == faces_on_top(other)
}
