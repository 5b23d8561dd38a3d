import random
import test_tabs { BoundingBox, BrowserTab, css, open_tab, role, wait }
import ../helpers {
  click_all, click_day, covers_no_control, encloses, go_to, monday_caption, open_at_last_ticket,
  open_washing_line, says_it_cant_save, short_game, store_save, stored_save, washing_line,
}
import ../rules/calendar { banquet_in }

with test_tabs

test "the unsaved warning stays through a whole game and on the next evening, until a save works" {
  tab = open_tab("/?evening=1")
  tab.set_storage_full(true)
  for label in short_game {
    click_all(tab, [label])
    expect says_it_cant_save(tab) and not tab.is_visible("Dismiss")
  }

  wait(3s)
  expect tab.is_visible("Closing time") and says_it_cant_save(tab)
  open_washing_line(tab)
  wait(1s)
  expect tab.has_text(css(".week"), "★ 2 folds") and tab.has_text(css(".week"), "couldn't be saved")
  click_day(tab, :tuesday)
  tab.set_storage_full(false)
  wait(1m)
  expect tab.address() == "/?evening=2" and says_it_cant_save(tab)

  click_all(tab, ["Turn over"])
  expect not says_it_cant_save(tab)
  tab.reload()
  expect monday_caption(tab) == "★ 2 folds"
}

test "the unsaved warning is an alert, and covers no control on a laptop or a phone" {
  tab = open_tab("/?evening=1")
  (width, height) = each((1366, 768), (390, 844))
  tab.resize(width, height)
  tab.set_storage_full(true)
  click_all(tab, ["Hand it to Wen"])
  expect tab.has_text(role(:alert), "Your changes couldn't be saved on this device.")
  expect covers_no_control(tab, css("[role='alert']", showing: "couldn't be saved"))
}

test "an erased or damaged save is warned of, though another tab's Undo or Start over isn't" {
  tab = open_tab("/?evening=1")
  click_all(tab, [each("Hand it to Wen", "Hint")])
  store_save(tab, each(none, some("rags")))
  expect tab.has_text(role(:alert), "What you’ve played is no longer saved on this device.")
  click_all(tab, ["Turn over", "Turn over"])
  other = open_tab("/?evening=1")
  for label in ["Undo", "Start over", "Fresh towel"] {
    click_all(other, [label])
    expect tab.count(warnings()) == 0
  }
}

// Anything that says so, in whatever words.
fn warnings() -> Text { css(":is(p, b, span):not(.sr-only)", showing: " save") }

// The game, the hints, the bests and the stars that a tab shows.
fn holdings(tab: BrowserTab) -> List<Text> {
  counts = [".stamp", "#towel .back", "#undo:enabled"].map(part => "{tab.count(css(part))}")
  tab.texts(css(".score")) + counts + washing_line(tab)
}

type Deed = turn_over | hand_over | undo | hint | start_over | switch | erase

test "whenever a reload would lose something the page says so, until a save works" {
  set_time_limit(3m)
  var rng = random.new(each(1..=5))
  (tab, reloaded) = (open_at_last_ticket(1), open_tab("/"))
  for either in [tab, reloaded] { either.set_frame_rate(4) }
  for _ in 0..14 {
    (deed, is_full) = (Deed.all[rng.below(Deed.all.size)], rng.below(3) > 0)
    (had_failed, old_save) = (says_it_cant_save(tab), stored_save(tab))
    tab.set_storage_full(is_full and deed != :erase)
    match deed {
      :turn_over => tab.press("t")
      :hand_over => tab.press("s")
      :undo => tab.press("z")
      :hint => tab.press("h")
      :start_over if tab.is_visible("Play again") => tab.click("Play again")
      :start_over => if tab.is_enabled("Start over") {
        click_all(tab, ["Start over", "Fresh towel"])
      }
      :switch => go_to(tab, if tab.address() == "/?evening=1" { :tuesday } else { :monday })
      :erase => store_save(tab, none)
    }

    wait(3s)
    expect not tab.is_visible("Dismiss")
    reloaded.visit(tab.address())
    is_warned = tab.count(warnings()) > 0
    expect is_warned or holdings(tab) == holdings(reloaded)
    if had_failed and is_full { expect says_it_cant_save(tab) }

    // Nor does it cry wolf once a move has been saved.
    is_move = deed is :turn_over | :hand_over | :undo | :start_over
    if is_move and stored_save(tab) != old_save { expect not is_warned }
  }
}

test "an unsaved warning is in sight and none covers a control, however any screen is scrolled" {
  set_time_limit(3m)
  tab = open_at_last_ticket(each(1, 7, banquet_in(1)))
  tab.set_frame_rate(4)
  tab.set_storage_full(true)
  for key in each(["t", "t"], ["s", "h"]) { tab.press(key) }
  wait(10s)
  for (width, height) in [(320, 640), (390, 844), (740, 360), (1024, 768), (1366, 768)] {
    tab.resize(width, height)
    window = BoundingBox { x: 0.0, y: 0.0, width: F64(width), height: F64(height) }
    for distance in [-2000.0, 150.0, 2000.0] {
      tab.scroll_by(css("main"), 0.0, distance)
      expect tab.bounding_boxes(warnings()).any(box => encloses(window, box))
      expect covers_no_control(tab, warnings())
    }

    expect not tab.overflows_horizontally(css("html"))
  }
}
