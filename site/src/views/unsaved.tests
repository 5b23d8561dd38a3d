import test_tabs { BrowserTab, css, open_tab, role, wait }
import ../helpers { click_all, says_it_cant_save, short_game, washing_line }

with test_tabs

fn dismiss_if_offered(tab: BrowserTab) {
  if tab.is_visible("Dismiss") { click_all(tab, ["Dismiss"]) }
}

test "the warning stays through a whole game and on the next evening, until a save works" {
  tab = open_tab("/?evening=1")
  tab.set_storage_full(true)
  for label in short_game {
    click_all(tab, [label])
    dismiss_if_offered(tab)
    expect says_it_cant_save(tab)
  }

  wait(3s)
  expect tab.is_visible("Closing time") and says_it_cant_save(tab)
  tab.click(css(".evening"))
  wait(1s)
  expect tab.has_text(css(".week"), "★ 2 folds") and tab.has_text(css(".week"), "couldn't be saved")
  tab.click(css(".week li:nth-child(2) a"))
  tab.set_storage_full(false)
  wait(1m)
  expect tab.address() == "/?evening=2" and says_it_cant_save(tab)

  click_all(tab, ["Turn over"])
  expect not says_it_cant_save(tab)
  tab.reload()
  expect washing_line(tab)[0] == "★ 2 folds"
}

test "the warning is an alert, and covers no control on a laptop or a phone" {
  tab = open_tab("/?evening=1")
  (width, height) = each((1366, 768), (390, 844))
  tab.resize(width, height)
  tab.set_storage_full(true)
  click_all(tab, ["Hand it to Wen"])
  expect tab.has_text(role(:alert), "Your changes couldn't be saved on this device.")
  warning = tab.bounding_box(css("[role='alert']", showing: "couldn't be saved"))
  expect not tab.bounding_boxes(css(".kitchen :is(button, a, #towel)"))
    .any(control => control.overlaps(warning))
}
