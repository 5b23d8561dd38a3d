// At the first banquet, tickets 1, 2 and 3 are Wen's, Bashir's and Odile's, and so on round. The
// chef serves 3, 2, 5, 1, 6, 9, 8, 4, 12, 7, 11 and 10.
import test_tabs { BrowserTab, css, open_blank_tab, open_tab, wait }
import ../helpers {
  cells, click_all, drawn_patch, encloses, hold_key, open_banquet_after, standing, stored_save, up,
  verdict,
}

with test_tabs

fn cooks(tab: BrowserTab) -> List<Text> { tab.texts(css(".pass button")) }

test "a cook is chosen by mouse or by key, which isn't a move and lasts through folds" {
  tab = open_tab("/?banquet=1")
  expect up(tab) == "1. Wen" and drawn_patch(tab) == [0, 0, 2, 2]
  tab.press_in(css("#towel"), "right")
  match each("pass", "rail", "key") {
    "pass" => tab.click(css("#choose-odile"))
    "rail" => tab.click("Waiting: choose ticket 3")
    else => tab.press("o")
  }

  expect up(tab) == "3. Odile" and tab.texts(css(".pass [aria-pressed='true'] b")) == ["Odile"]
  expect tab.is_disabled("Undo") and stored_save(tab) is none
  expect drawn_patch(tab) == [0, 0, 3, 1]
  expect verdict(tab) == "This patch will do. It will stain 6 clean faces."
  expect cells(tab, ".at-risk") == "back A1, back B1, back C1, front A1, front B1, front C1"

  click_all(tab, ["Fold the bottom row over", "Turn over", "Undo", "Unfold"])
  expect up(tab) == "3. Odile"
  click_all(tab, ["Hand it to Odile"])
  expect tab.texts(css("#rail .served .who")) == ["3. Odile"] and up(tab) == "1. Wen"
  expect tab.texts(css("#rail li:has(.waiting) .who")) == ["1. Wen", "2. Bashir", "6. Odile"]
}

test "a finger can choose a cook" {
  tab = open_blank_tab()
  tab.add_touch_screen()
  tab.resize(390, 800)
  tab.visit("/?banquet=1")
  tab.tap(css("#choose-bashir"))
  expect up(tab) == "2. Bashir"
}

test "a cook who's out of patience is the only choice, and the page says why" {
  tab = open_banquet_after(3)
  expect cooks(tab)
    == ["Odile ticket 6 waited 2", "Bashir ticket 8 waited 0", "Wen ticket 1 waited 3"]
  expect ["odile", "bashir", "wen"].map(cook => tab.count(css("#choose-{cook} .spent")))
    == [2, 0, 3]
  expect tab.is_visible("Wen is out of patience, so Odile and Bashir must wait.")
  expect tab.texts(css(".pass [aria-disabled='true'] b")) == ["Odile", "Bashir"]
  for key in ["o", "b"] { tab.press(key) }
  expect up(tab) == "1. Wen" and tab.is_disabled("Waiting: choose ticket 6")
}

test "the lowest ticket that may be served is chosen, even if a lower one is waiting" {
  tab = open_banquet_after(6)
  expect up(tab) == "8. Bashir" and cooks(tab)[2] == "Wen ticket 4 waited 2"
}

test "a cook who has had every ticket holds nobody up" {
  tab = open_banquet_after(11)
  expect cooks(tab) == ["Odile all served", "Bashir all served", "Wen ticket 10 waited 1"]
  tab.press("o")
  expect up(tab) == "10. Wen" and tab.is_visible("Anyone who has waited 3 hand-overs goes next.")
}

test "undoing a hand-over chooses its cook, and a reload or a fresh towel the lowest ticket" {
  tab = open_banquet_after(3)
  click_all(tab, ["Undo"])
  before: List<Text> = [
    "Odile ticket 6 waited 1",
    "Bashir ticket 5 waited 0",
    "Wen ticket 1 waited 2",
  ]
  expect up(tab) == "5. Bashir" and cooks(tab) == before
  tab.reload()
  expect up(tab) == "1. Wen" and cooks(tab) == before

  tab.press("b")
  click_all(tab, ["Start over", "Fresh towel"])
  expect up(tab) == "1. Wen"
}

test "a double click serves one ticket, though the next cook's patch will do" {
  tab = open_tab("/?banquet=1")
  click_all(tab, ["Turn over", css("#choose-odile")])
  tab.double_click("Hand it to Odile")
  expect tab.texts(css("#rail .served .who")) == ["3. Odile"]
  expect up(tab) == "1. Wen" and verdict(tab).starts_with("This patch will do.")
}

test "holding S down serves one ticket, though the next cook's patch will do" {
  tab = open_tab("/?banquet=1")
  tab.click(css("#choose-odile"))
  hold_key(tab, "s", repeats: 5)
  expect tab.texts(css("#rail .served .who")) == ["3. Odile"]
  expect up(tab) == "1. Wen" and verdict(tab).starts_with("This patch will do.")
}

test "a choice outlasts another tab's fold, but not its hand-over" {
  (first, second) = (open_tab("/?banquet=1"), open_tab("/?banquet=1"))
  second.press("o")
  click_all(first, ["Fold the bottom row over"])
  expect up(second) == "3. Odile" and standing(second) == "0 served, 1 fold, 60 of 60 clean"
  first.press("o")
  click_all(first, ["Hand it to Odile"])
  expect up(second) == "1. Wen" and standing(second) == standing(first)
}

test "on an evening, no other cook can be chosen" {
  tab = open_tab("/?evening=1")
  for key in ["o", "b"] { tab.press(key) }
  expect up(tab) == "1. Wen" and tab.count(css(".pass, .waiting")) == 0
}

test "a banquet fits any screen, with the chosen ticket in sight" {
  set_time_limit(2m)
  tab = open_banquet_after(8)
  tab.press("o")
  for (width, height) in [(320, 640), (390, 844), (768, 1024), (1024, 768), (1260, 800)] {
    tab.resize(width, height)
    wait(1s)
    expect encloses(tab.bounding_box(css("#rail")), tab.bounding_box(css("#rail [aria-current]")))
    for part in ["html", "main", "#choose-odile", "#choose-bashir", "#rail li:nth-child(3)"] {
      expect not tab.overflows_horizontally(css(part))
    }
  }

  expect up(tab) == "12. Odile" and not tab.overflows_horizontally(css("#rail"))
}
