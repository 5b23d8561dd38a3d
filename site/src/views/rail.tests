import test_tabs { BrowserTab, css, open_tab, wait }
import ../helpers { encloses, open_after, open_at_last_ticket }
import ../rules/puzzle { Puzzle }

with test_tabs

test "the rail lists what each cook needs, and what they'll leave" {
  tab = open_tab("/")
  expect tab.texts(css("#rail .who")) == ["1. Wen", "2. Bashir", "3. Odile", "4. Wen"]
  expect tab.texts(css("#rail .size")) == ["2 × 2", "2 × 2", "3 × 2", "3 × 2"]
  expect tab.texts(css("#rail .hot")) == ["2 layers", "2 layers"]
  expect tab.texts(css("#rail .mess b")) == ["blueberry", "gravy", "red wine", "caramel"]
  expect tab.texts(css("#rail .mess small")) == ["wet", "wet", "wet, soaks 2 layers", "wet"]
  expect tab.count(css("#rail li:nth-child(3) .need rect")) == 6
}

test "a ticket that needs more than two layers says so, on the rail and when it comes up" {
  tab = open_tab("/?evening=2")
  expect tab.texts(css("#rail .hot")) == ["4 layers", "3 layers"]
  tab.click("Hand it to Wen")
  expect tab.texts(css(".needs li")) == ["A clean patch, 2 × 2", "At least 4 layers thick"]
}

fn shows_current_ticket(tab: BrowserTab) -> Bool {
  wait(1s)
  encloses(tab.bounding_box(css("#rail")), tab.bounding_box(css("#rail [aria-current]")))
}

test "turning a phone upright keeps the current ticket in sight" {
  tab = open_at_last_ticket(7)
  tab.resize(844, 390)
  tab.reload()
  expect shows_current_ticket(tab)
  tab.resize(390, 844)
  expect shows_current_ticket(tab)
}

test "whichever ticket is up stays in sight as the window changes" {
  set_time_limit(2m)
  route = Puzzle(7).route
  tab = open_after(7, route[..each(0, route.size / 3, 2 * route.size / 3, route.size - 1)])
  for (width, height) in [(1440, 900), (320, 640), (1024, 768), (390, 844), (844, 390)] {
    tab.resize(width, height)
    expect shows_current_ticket(tab)
  }
}

test "a stamp leaves its ticket's size, layers and mess in sight" {
  tab = open_at_last_ticket(7)
  for (width, height) in [(320, 640), (1440, 900)] {
    tab.resize(width, height)
    wait(1s)
    (stamps, lines) =
      (tab.bounding_boxes(css(".stamp")), tab.bounding_boxes(css("#rail .served > div")))
    expect stamps.size == 8 and not stamps.any(stamp => lines.any(line => line.overlaps(stamp)))
    expect tab.texts(css("#rail .served .size"))[..2] == ["2 × 2", "2 × 1"]
    expect tab.is_visible(css("#rail li:nth-child(2) .hot"))
  }
}
