// What becomes of a tab's moves when the browser's storage fills up.
import test_tabs { BrowserTab, css, open_tab }
import ../helpers {
  click_all, finish_monday, monday_caption, open_at_last_ticket, says_it_cant_save, set_aside_save,
  standing, store_save, washing_line,
}
import ../rules/calendar { banquet_in }

with test_tabs

// Opens evening 1 with a hand-over that's saved, and then a fold that there was no room for.
fn open_with_unsaved_fold() -> BrowserTab {
  tab = open_tab("/?evening=1")
  tab.click("Hand it to Wen")
  tab.set_storage_full(true)
  click_all(tab, ["Fold the left column over"])
  expect says_it_cant_save(tab)
  tab.set_storage_full(false)
  tab
}

test "saving starts again once there's room, and keeps what another tab has saved" {
  first = open_with_unsaved_fold()
  second = open_tab("/?evening=2")
  click_all(second, ["Turn over"])
  click_all(first, ["Turn over", "Fold the top row over"])
  expect not says_it_cant_save(first)

  first.reload()
  second.reload()
  expect first.count(css(".stamp")) == 1 and first.texts(css(".score b")) == ["2 folds"]
  expect second.count(css("#towel .back")) == 16
}

test "a best that was earned while the storage was full is saved by the next move" {
  tab = open_tab("/?evening=1")
  tab.set_storage_full(true)
  finish_monday(tab)
  tab.set_storage_full(false)
  open_tab("/?evening=2").click("Turn over")
  tab.click("Play again")
  tab.reload()
  expect washing_line(tab)[..2] == ["★ 2 folds", "under way"]
}

test "if both tabs played on in the same evening, the saved game wins" {
  first = open_with_unsaved_fold()
  second = open_tab("/?evening=1")
  click_all(second, ["Fold the right 2 columns over", "Hand it to Bashir"])
  saved = standing(second)
  click_all(first, ["Turn over"])
  expect standing(first) == saved and not says_it_cant_save(first)

  click_all(first, ["Unfold"])
  first.reload()
  expect first.count(css(".stamp")) == 2 and first.is_disabled("Unfold")
}

test "saving starts again if the save was erased or damaged in the meantime" {
  tab = open_with_unsaved_fold()
  text: Str? = each(none, some("rags"))
  store_save(tab, text)
  click_all(tab, ["Fold the top row over"])
  expect not says_it_cant_save(tab) and set_aside_save(tab) == text

  tab.reload()
  expect tab.count(css(".stamp")) == 1 and tab.texts(css(".score b")) == ["2 folds"]
}

test "a banquet's best that was earned without room is joined to another tab's banquet" {
  tab = open_at_last_ticket(banquet_in(1))
  tab.set_storage_full(true)
  click_all(tab, ["Hand it to Wen"])
  expect says_it_cant_save(tab)
  tab.set_storage_full(false)
  other = open_tab("/?banquet=2")
  other.click("Turn over")
  tab.press("z")

  tab.reload()
  other.reload()
  expect tab.count(css(".stamp")) == 11 and washing_line(tab)[7] == "★ 6 folds"
  expect other.count(css("#towel .back")) == 30
}

test "a hinted best that was earned without room is joined to another tab's star" {
  tab = open_tab("/?evening=1")
  tab.set_storage_full(true)
  click_all(tab, ["Hint"])
  finish_monday(tab)
  tab.set_storage_full(false)
  has_star = each(false, true)
  other = open_tab("/?evening=1")
  if has_star { finish_monday(other) } else { other.click("Fold the top row over") }
  tab.click("Play again")
  tab.reload()
  expect monday_caption(tab) == if has_star { "★ 2 folds" } else { "2 folds" }
}
