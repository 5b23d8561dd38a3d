// When an attempt is hinted, and when it ends.
import random
import test_tabs { BrowserTab, css, open_tab, wait }
import ../helpers {
  click_all, finish_monday, go_to, monday_caption, play_to_last_ticket, save_after,
  says_it_cant_save, says_with_hints, short_game, store_save, stored_save, washing_line,
}
import ../rules/calendar { Day }

with test_tabs

test "an attempt stays hinted through Undo and a reload, until the player starts over" {
  tab = open_tab("/")
  expect tab.is_disabled("Start over")
  click_all(tab, ["Hint"])
  click_all(tab, ["Hand it to Wen", "Undo"])
  tab.reload()
  expect tab.is_disabled("Undo")
  expect tab.texts(css(".score")) == ["0 folds · the chef took 2 · with hints"]

  click_all(tab, ["Start over", "Cancel"])
  expect says_with_hints(tab)
  click_all(tab, ["Start over", "Fresh towel"])
  expect not says_with_hints(tab) and tab.is_disabled("Start over")
  tab.reload()
  expect tab.texts(css(".score")) == ["0 folds · the chef took 2"] and tab.is_disabled("Start over")
}

test "a hint marks only its own puzzle, which isn't then under way or the one played last" {
  (address, day, caption) =
    each(("/?evening=2", Day.tuesday, "5 tickets"), ("/?banquet=1", Day.banquet, "12 tickets"))
  tab = open_tab("/?evening=1")
  tab.click("Turn over")
  tab.visit(address)
  click_all(tab, ["Hint"])
  expect washing_line(tab)[Int(day)] == caption

  tab.visit("/")
  expect tab.address() == "/?evening=1" and not says_with_hints(tab)
  go_to(tab, day)
  expect tab.address() == address and says_with_hints(tab)
  tab.back()
  expect not says_with_hints(tab)
}

test "starting over with no moves takes the hint away, and asking again marks the new attempt" {
  tab = open_tab(each("/?evening=1", "/?banquet=1"))
  click_all(tab, ["Hint"])
  expect tab.is_visible("Do it")
  click_all(tab, ["Start over", "Fresh towel"])
  expect not tab.is_visible("Do it") and not says_with_hints(tab)

  click_all(tab, ["Hint"])
  expect tab.is_visible("Do it")
  tab.reload()
  expect says_with_hints(tab)
}

test "a hint that's canceled before it shows doesn't count" {
  tab = open_tab("/")
  tab.press("h")
  expect tab.is_visible("The chef is having a look…") and not says_with_hints(tab)
  click_all(tab, ["Turn over"])
  tab.reload()
  expect not says_with_hints(tab)
}

test "being sent back is a hint, and going back doesn't end the attempt" {
  tab = open_tab("/")
  click_all(tab, ["Hand it to Wen", "Fold the right 2 columns over", "Hand it to Bashir", "Unfold"])
  click_all(tab, ["Fold the top 2 rows over", "Unfold", "Turn over", "Fold the top 2 rows over"])
  click_all(tab, ["Hint"])
  expect tab.is_visible("I can’t see a way to finish from here.") and says_with_hints(tab)
  tab.click(css(".advice button"))
  click_all(tab, ["Take back"])
  tab.reload()
  expect says_with_hints(tab)
}

test "the score says that an attempt is hinted at closing time, until Play again" {
  tab = open_tab("/")
  click_all(tab, ["Hint"])
  finish_monday(tab)
  expect tab.is_visible("Closing time") and says_with_hints(tab)
  click_all(tab, ["Undo"])
  click_all(tab, ["Hand it to Wen"])
  wait(3s)
  expect says_with_hints(tab)
  click_all(tab, ["Play again"])
  expect not says_with_hints(tab)
}

fn open_twice() -> (BrowserTab, BrowserTab) { (open_tab("/?evening=1"), open_tab("/?evening=1")) }

fn start_over(tab: BrowserTab) { click_all(tab, ["Start over", "Fresh towel"]) }

// Makes a move that there's no room for, after which the tab doesn't hear of the others' saves.
fn turn_over_unsaved(tab: BrowserTab) {
  tab.set_storage_full(true)
  click_all(tab, ["Turn over"])
  expect says_it_cant_save(tab)
  tab.set_storage_full(false)
}

test "a hint in one tab counts in the other, and starting over in either ends it in both" {
  (first, second) = open_twice()
  click_all(first, ["Hint"])
  expect says_with_hints(second)
  start_over(second)
  expect not says_with_hints(first) and not first.is_visible("Do it")
  finish_monday(first)
  expect monday_caption(second) == "★ 2 folds"
}

test "moves that stay on show keep their hints when another tab starts over" {
  (first, second) = open_twice()
  click_all(first, ["Hint"])
  play_to_last_ticket(first)
  start_over(second)
  expect says_with_hints(first) and not says_with_hints(second)

  click_all(first, ["Hand it to Wen"])
  first.reload()
  expect says_with_hints(first) and says_with_hints(second)
  expect monday_caption(first) == "2 folds"
}

test "the new attempt is unhinted, though another tab still shows the old one" {
  (first, second) = open_twice()
  click_all(first, ["Hint"])
  play_to_last_ticket(first)
  start_over(second)
  finish_monday(second)
  expect not says_with_hints(first) and monday_caption(second) == "★ 2 folds"
}

test "a hint that a tab didn't hear of still counts, even if the other has started over since" {
  (first, second) = open_twice()
  play_to_last_ticket(first)
  turn_over_unsaved(first)
  click_all(second, ["Hint"])
  if each(false, true) { start_over(second) }
  click_all(first, ["Turn over", "Hand it to Wen"])
  expect says_with_hints(first) and monday_caption(first) == "2 folds"
}

test "a hint that there was no room for is saved by the next move, in any puzzle" {
  (first, second) = open_twice()
  first.set_storage_full(true)
  click_all(first, ["Hint"])
  expect first.is_visible("Do it") and says_with_hints(first) and says_it_cant_save(first)
  first.set_storage_full(false)
  click_all(second, ["Turn over"])
  has_started_over = each(false, true)
  if has_started_over { start_over(second) }

  go_to(first, :tuesday)
  click_all(first, ["Turn over"])
  second.reload()
  expect says_with_hints(second) == not has_started_over
}

test "starting over without room isn't undone by the hint that's still saved" {
  tab = open_tab("/")
  click_all(tab, ["Hint"])
  tab.set_storage_full(true)
  start_over(tab)
  tab.set_storage_full(false)
  finish_monday(tab)
  tab.reload()
  expect not says_with_hints(tab) and monday_caption(tab) == "★ 2 folds"
}

test "a hint that saves a tab's unsaved moves leaves another tab's puzzle as the one played last" {
  tab = open_tab("/?evening=2")
  turn_over_unsaved(tab)
  open_tab("/?evening=3").click("Turn over")
  click_all(tab, ["Hint"])
  expect open_tab("/").address() == "/?evening=3"
  tab.reload()
  expect says_with_hints(tab) and tab.count(css("#towel .back")) == 16
}

test "a tab that has missed some moves shows them in place of a stale hint" {
  tab = open_tab("/?evening=1")
  further = save_after(1, [:turn_over])
  store_save(tab, further, is_heard: false)
  click_all(tab, ["Hint"])
  expect tab.count(css("#towel .back")) == 16 and stored_save(tab) == further
  expect not tab.is_visible("Do it") and not says_with_hints(tab)
  click_all(tab, ["Hint"])
  expect tab.is_visible("Do it") and says_with_hints(tab)
}

test "an attempt that's on show stays hinted if the save is erased" {
  tab = open_tab("/")
  click_all(tab, ["Hint"])
  store_save(tab, none, is_heard: each(true, false))
  finish_monday(tab)
  tab.reload()
  expect says_with_hints(tab) and monday_caption(tab) == "2 folds"
}

type Deed = play_on | undo | hint | start_over | reload

// How far a tab, or the save, has got through the short game.
data Account { moves: Int = 0, is_hinted: Bool = false }

test "two tabs that play, ask and start over at random agree with a plain account" {
  set_time_limit(3m)
  var rng = random.new(each(1..=6))
  (first, second) = open_twice()
  tabs = [first, second]
  for tab in tabs { tab.set_frame_rate(4) }
  var shown = [Account {}, Account {}], saved = Account {}
  var caption = "4 tickets"
  for _ in 0..24 {
    (who, deed) = (rng.below(2), Deed.all[rng.below(Deed.all.size)])
    tab = tabs[who]
    edit own = shown[who]
    is_over = own.moves == short_game.size
    match deed {
      :play_on if not is_over => {
        reached = min(own.moves + 1 + rng.below(8), short_game.size)
        click_all(tab, short_game[own.moves..reached])
        own.moves = reached
        saved = own
      }
      :undo if own.moves > 0 => {
        tab.press("z")
        own.moves -= 1
        saved = own
      }
      :hint if not is_over => {
        tab.press("h")
        saved.is_hinted = true
      }
      :start_over if own != Account {} => {
        if is_over { tab.click("Play again") } else { start_over(tab) }
        own = Account {}
        saved = own
      }
      :reload => {
        tab.reload()
        own = saved
      }
      else => continue
    }

    wait(3s)
    if deed == :play_on and saved.moves == short_game.size and caption != "★ 2 folds" {
      caption = if saved.is_hinted { "2 folds" } else { "★ 2 folds" }
    }

    for at, edit account in shown {
      if account.moves <= saved.moves or saved.is_hinted {
        account = Account { moves: max(account.moves, saved.moves), is_hinted: saved.is_hinted }
      }

      expect says_with_hints(tabs[at]) == account.is_hinted
    }

    if saved.moves == short_game.size { expect monday_caption(tab) == caption }
  }
}
