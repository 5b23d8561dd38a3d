import test_tabs { css, open_tab, wait }
import ../helpers {
  click_all, faces_on_top, finish_monday, open_after, open_with_save, save_after, says_with_hints,
  short_game, store_save, stored_save, washing_line,
}
import ../rules/calendar { banquet_in }
import ../rules/puzzle { Puzzle }

with test_tabs

test "a game survives a reload, and can still be undone" {
  tab = open_tab("/")
  click_all(tab, [
    "Hand it to Wen",
    "Fold the right 2 columns over",
    "Unfold",
    "Fold the top row over",
  ])
  before = faces_on_top(tab)
  tab.reload()
  expect faces_on_top(tab) == before and tab.texts(css(".score")) == ["2 folds · the chef took 2"]
  expect tab.texts(css(".chart .clean")) == ["24 of 32 clean"]

  click_all(tab, ["Undo", "Undo", "Undo"])
  expect tab.texts(css(".chart .clean")) == ["28 of 32 clean"]
  expect tab.texts(css(".score b")) == ["0 folds"]
}

test "each evening keeps its own game, and the page opens on the last one that was played" {
  tab = open_tab("/")
  finish_monday(tab)
  click_all(tab, ["On to Tuesday", "Hand it to Wen"])
  expect tab.address() == "/?evening=2" and tab.count(css("#rail li")) == 5
  expect open_tab("/").texts(css(".puzzle")) == ["Tuesday, week 1"]
  tab.back()
  expect tab.is_visible("Closing time")
  tab.forward()
  expect tab.count(css(".stamp")) == 1
}

test "an address that names no evening opens the first" {
  tab = open_tab("/?evening={each("0", "365", "soon", "-3")}")
  expect tab.texts(css(".puzzle")) == ["Monday, week 1"]
}

test "an address can name a banquet, though a real evening wins, and a bad one opens the last game" {
  tab = open_tab("/?evening=3")
  tab.click("Turn over")
  for (query, name) in [
    ("banquet=0", "Wednesday, week 1"),
    ("banquet=53", "Wednesday, week 1"),
    ("banquet=x", "Wednesday, week 1"),
    ("evening=2&banquet=1", "Tuesday, week 1"),
    ("evening=365&banquet=2", "Banquet, week 2"),
    ("banquet=52", "Banquet, week 52"),
  ] {
    tab.visit("/?{query}")
    expect tab.texts(css(".puzzle")) == [name]
    if name == "Wednesday, week 1" { expect tab.address() == "/?evening=3" }
  }
}

test "a bare address resumes whichever was played last, a banquet or an evening" {
  tab = open_tab("/?evening=3")
  tab.click("Turn over")
  tab.visit("/?banquet=2")
  tab.click("Fold the top row over")
  tab.visit("/")
  expect tab.address() == "/?banquet=2" and tab.texts(css(".score b")) == ["1 fold"]

  tab.visit("/?evening=2")
  tab.click("Turn over")
  tab.visit("/")
  expect tab.address() == "/?evening=2"
}

test "a banquet is saved apart from the fields that an earlier release reads" {
  banquet = Puzzle(banquet_in(1))
  expect save_after(banquet.number, banquet.route)
    .starts_with(`{"latest":1,"in_progress":[],"best":[],"latest_banquet":1,`)
}

const three_puzzles = `{"latest":2,"in_progress":[[2,["turn_over"]]],"best":[],"latest_banquet":2,`
  + `"banquets_in_progress":[[366,[{"fold":{"edge":"top","line":1}}]]],"best_banquets":[],`
  + `"attempts":[[366,{"number":2,"last_hinted":1}],[3,{"number":1,"last_hinted":1}]],`
  + `"best_with_hints":[]}`

test "moves, hints and starting over are saved as exactly this text" {
  tab = open_tab("/?evening=2")
  click_all(tab, ["Turn over"])
  tab.visit("/?banquet=2")
  click_all(tab, ["Hint"])
  click_all(tab, ["Start over", "Fresh towel", "Fold the top row over"])
  tab.visit("/?evening=3")
  click_all(tab, ["Hint"])
  expect stored_save(tab) == three_puzzles
}

test "a save's text brings back each puzzle's moves and hints, and the one played last" {
  tab = open_with_save(three_puzzles)
  expect tab.address() == "/?banquet=2" and tab.texts(css(".score b")) == ["1 fold"]
  expect not says_with_hints(tab) and washing_line(tab)[7] == "under way"
  tab.visit("/?evening=3")
  expect says_with_hints(tab) and washing_line(tab)[1..3] == ["under way", "6 tickets"]
  tab.visit("/?evening=2")
  expect tab.count(css("#towel .back")) == 16
}

test "a saved game that breaks the rules is played only as far as it keeps them" {
  tab = open_tab("/")
  tab.click("Hand it to Wen")
  text = stored_save(tab) else panic("nothing was saved")
  store_save(tab, each(text.replace(`"right":2`, `"right":3`), "rags"))
  tab.reload()
  expect tab.texts(css(".chart .clean")) == ["32 of 32 clean"]

  // What couldn't be played doesn't stand in the way of the next save.
  tab.click("Hand it to Wen")
  expect stored_save(tab) == text
}

test "the game goes on when nothing can be saved" {
  tab = open_tab("/")
  tab.set_storage_full(true)
  click_all(tab, ["Hand it to Wen", "Fold the right 2 columns over", "Hand it to Bashir"])
  expect tab.count(css(".stamp")) == 2
}

test "two tabs on different evenings don't overwrite each other's games" {
  (monday, tuesday) = (open_tab("/?evening=1"), open_tab("/?evening=2"))
  monday.click("Hand it to Wen")
  tuesday.click("Fold the top row over")
  monday.click("Turn over")
  click_all(tuesday, ["Fold the left column over"])
  monday.reload()
  tuesday.reload()
  expect monday.count(css(".stamp")) == 1 and monday.count(css("#towel .back")) == 16
  expect tuesday.texts(css(".score b")) == ["2 folds"]
}

test "a second tab on the same evening keeps up, and its move adds to the game" {
  (first, second) = (open_tab("/?evening=1"), open_tab("/?evening=1"))
  click_all(first, ["Hand it to Wen", "Fold the top row over"])
  expect second.count(css(".stamp")) == 1 and second.texts(css(".score b")) == ["1 fold"]

  second.click("Unfold")
  first.reload()
  expect first.count(css(".stamp")) == 1 and first.texts(css(".score b")) == ["1 fold"]
  expect first.is_disabled("Unfold")
}

// A tab that's frozen in the background misses what the others save.
test "a tab that has missed some moves catches up, and doesn't save over them" {
  tab = open_tab("/?evening=1")
  further = save_after(1, Puzzle(1).route[..4])
  store_save(tab, further, is_heard: false)
  click_all(tab, ["Fold the top row over"])
  expect tab.count(css(".stamp")) == 2 and tab.texts(css(".score b")) == ["1 fold"]
  expect stored_save(tab) == further
}

test "moves that couldn't be saved stay on the towel when another tab saves" {
  tab = open_tab("/?evening=1")
  tab.click("Hand it to Wen")
  tab.set_storage_full(true)
  click_all(tab, ["Fold the right 2 columns over", "Hand it to Bashir"])
  tab.set_storage_full(false)
  open_tab("/?evening=2").click("Turn over")
  click_all(tab, ["Unfold"])
  expect tab.count(css(".stamp")) == 2 and tab.is_disabled("Unfold")
}

test "a game goes on, and is saved again, if the browser's save is erased" {
  tab = open_tab("/?evening=1")
  click_all(tab, ["Hand it to Wen", "Fold the right 2 columns over"])
  store_save(tab, none)
  click_all(tab, ["Hand it to Bashir"])
  tab.reload()
  expect tab.count(css(".stamp")) == 2
}

test "a game that's played in turns from three tabs is one game" {
  tabs = List.filled_by(3, _ => open_tab("/?evening=1"))
  for turn, label in short_game { click_all(tabs[turn % 3], [label]) }

  wait(3s)
  for tab in tabs {
    expect tab.is_visible("Everyone fed, fold for fold with the chef.")
  }
}

test "a save from the first release still has its star and its game in progress" {
  monday = [
    `{"hand_over":{"left":0,"top":0,"right":2,"bottom":2}}`,
    `"turn_over"`,
    `{"fold":{"edge":"left","line":-2}}`,
    `{"hand_over":{"left":-2,"top":0,"right":0,"bottom":2}}`,
    `"unfold"`,
    `{"hand_over":{"left":-4,"top":0,"right":-1,"bottom":2}}`,
    `{"fold":{"edge":"bottom","line":2}}`,
    `{"hand_over":{"left":-4,"top":0,"right":-1,"bottom":2}}`,
  ].join(",")
  tuesday = `{"hand_over":{"left":0,"top":0,"right":3,"bottom":2}},{"fold":{"edge":"top","line":1}}`
  tab = open_with_save(
    `{"latest":2,"in_progress":[[2,[` + tuesday + `]]],"best":[[1,[` + monday + `]]]}`
  )

  expect tab.texts(css(".puzzle")) == ["Tuesday, week 1"] and tab.count(css(".stamp")) == 1
  expect tab.texts(css(".score")) == ["1 fold · the chef took 4"]
  expect washing_line(tab)[..3] == ["★ 2 folds", "under way", "6 tickets"]
}

// The fingerprints are taken from native code, and the page runs as JavaScript.
test "the page makes the same evenings as the tests do, on each day of the week and at banquets" {
  set_time_limit(2m)
  number = each(1, 58, 115, 172, 229, 286, 364, 365, 416)
  native = Puzzle(number)
  tab = open_after(number, native.route)
  expect tab.is_visible("Everyone fed, fold for fold with the chef.")
  expect tab.texts(css("#rail .size"))
    == native.tickets.map(ticket => "{ticket.width} × {ticket.height}")
  expect tab.texts(css("#rail .mess b")) == native.tickets.map(ticket => "{ticket.job.mess.title}")
}
