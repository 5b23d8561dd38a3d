import test_tabs { css, open_tab }
import ../helpers { cells, click_all, encloses, open_at_last_ticket, verdict }

with test_tabs

test "the chart lists each face's stains, and how they got there" {
  tab = open_tab("/")
  click_all(tab, ["Hand it to Wen", "Fold the right 2 columns over", "Hand it to Bashir"])
  expect cells(tab, ".on-top")
    == "back C1, back C2, back C3, back C4, back D1, back D2, back D3, back D4"
  expect verdict(tab) == "2 squares are stained. Find a fresh face."

  click_all(tab, ["Unfold", "Hand it to Odile", "Fold the top 2 rows over"])
  expect tab.texts(css(".chart .clean")) == ["6 of 32 clean"]
  tab.click("front A4: red wine, blueberry")
  expect tab.texts(css(".inspection li"))
    == ["red wine from ticket 3, wiped on", "blueberry from ticket 1, printed"]
  tab.click("back A4: red wine")
  expect tab.texts(css(".inspection li")) == ["red wine from ticket 3, soaked in"]
  for _ in 0..3 { tab.press("left") }
  expect tab.texts(css(".inspection")) == ["back D4 is clean"]
}

test "a fold and a wipe each say beforehand which clean faces they'll stain" {
  tab = open_tab("/")
  expect verdict(tab) == "This patch will do. It will stain 4 clean faces."
  expect cells(tab, ".at-risk") == "front A1, front A2, front B1, front B2"

  click_all(tab, ["Hand it to Wen"])
  tab.hover("Fold the right 3 columns over")
  expect tab.texts(css(".caption")) == ["This fold stains nothing clean."]
  tab.hover("Fold the bottom 2 rows over")
  expect tab.texts(css(".caption")) == ["This fold prints on 4 clean faces."]
  expect cells(tab, ".at-risk") == "front A3, front A4, front B3, front B4"
  expect tab.count(css(".drop")) == 4
    and tab.count(css(".drop[transform='translate(150 350)']")) == 1
}

test "a face that has five stains shows all five" {
  tab = open_at_last_ticket(7)
  tab.click("front E2: cocoa, mint sauce, tomato, curry, curry")
  expect encloses(
    tab.bounding_box(css(".inspection")),
    tab.bounding_box(css(".inspection li:last-child")),
  )
}

test "on a phone, a face's dots stay in its own cell" {
  tab = open_at_last_ticket(7)
  tab.resize(360, 740)
  dots = tab.bounding_boxes(css("#cell-front-4 i"))
  expect dots.size == 4 and dots.all(dot => encloses(tab.bounding_box(css("#cell-front-4")), dot))
}
