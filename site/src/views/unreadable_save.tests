import test_tabs { BoundingBox, BrowserTab, css, open_tab, role, wait }
import ../helpers {
  click_all, covers_no_control, encloses, open_with_save, save_after, says_it_cant_save,
  set_aside_save, store_save, stored_save,
}

with test_tabs

const cut_off = `{"latest":3,"in_progress":[[3,["turn_`

fn has_notice(tab: BrowserTab) -> Bool {
  tab.texts(role(:alert)).has(
    "Your saved games couldn’t be read, so we’re starting afresh. The old save hasn’t been erased."
  )
}

test "a save that can't be read is announced, and set aside at the first move" {
  text = each(cut_off, "", `{"latest":365,"in_progress":[],"best":[]}`)
  tab = open_with_save(text)
  wait(1m)
  expect has_notice(tab) and tab.count(css("#towel .front")) == 16

  click_all(tab, ["Turn over"])
  expect not has_notice(tab) and set_aside_save(tab) == text
  tab.reload()
  expect not has_notice(tab) and tab.count(css("#towel .back")) == 16
}

test "the notice of an unreadable save can be dismissed, which leaves the old save where it is" {
  tab = open_with_save(cut_off)
  click_all(tab, ["Dismiss"])
  expect not has_notice(tab) and stored_save(tab) == cut_off
}

test "the notice of an unreadable save outlasts a hint, though that sets the old save aside" {
  tab = open_with_save(cut_off)
  click_all(tab, ["Hint"])
  expect has_notice(tab) and set_aside_save(tab) == cut_off
  click_all(tab, ["Do it"])
  expect not has_notice(tab)
}

test "the notice of an unreadable save outlasts a move that couldn't be saved" {
  tab = open_with_save(cut_off)
  tab.set_storage_full(true)
  click_all(tab, ["Turn over"])
  expect has_notice(tab) and says_it_cant_save(tab)

  tab.set_storage_full(false)
  click_all(tab, ["Fold the top row over"])
  expect not has_notice(tab) and set_aside_save(tab) == cut_off
}

test "no unreadable save is announced on a first visit, nor when the save can be read" {
  expect not has_notice(open_tab("/"))
  tab = open_with_save(
    each(save_after(1, [:turn_over]), `{"latest":1,"in_progress":[[1,["unfold"]]],"best":[]}`)
  )
  expect not has_notice(tab)

  // A save that's damaged during a game starts nothing afresh.
  store_save(tab, cut_off)
  expect not has_notice(tab)
}

test "the notice of an unreadable save is in sight, and covers no control, on any screen" {
  tab = open_with_save(cut_off)
  for (width, height) in [(320, 640), (390, 800), (740, 360), (1280, 800)] {
    tab.resize(width, height)
    notice = css(".unreadable-save")
    window = BoundingBox { x: 0.0, y: 0.0, width: F64(width), height: F64(height) }
    expect encloses(window, tab.bounding_box(notice)) and covers_no_control(tab, notice)
    expect not tab.overflows_horizontally(css("html"))
  }
}
