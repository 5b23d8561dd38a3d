// Ways to set the page up and read it back, for the page tests.
import json
import test_tabs { BoundingBox, BrowserTab, css, open_blank_tab, wait }
import ./rules/attempt { Attempt }
import ./rules/calendar { Day, PuzzleNumber, banquet_in }
import ./rules/grid { Area, Edge, Fold, Spot }
import ./rules/logbook { Logbook }
import ./rules/puzzle { Puzzle }
import ./rules/service { Move }

// It's spelled out here, so that the tests would fail if the page changed it and lost every save.
const save_key = "last-clean-towel"

pub fn stored_save(tab: BrowserTab) -> Text? { tab.stored(:local, save_key) }

// Where a save that couldn't be read is kept.
pub fn set_aside_save(tab: BrowserTab) -> Text? { tab.stored(:local, "{save_key}.unread") }

// Writes or erases the save, as another tab would. A tab that's asleep doesn't hear of it.
pub fn store_save(tab: BrowserTab, text: Str?, is_heard: Bool = true) {
  tab.store(:local, save_key, text, is_heard: is_heard)
}

// Opens the page in a browser that has this text saved.
pub fn open_with_save(text: Str) -> BrowserTab {
  tab = open_blank_tab()
  store_save(tab, text)
  tab.visit("/")
  tab
}

pub fn fold(edge: Edge, line: Int) -> Move { :fold(Fold { edge, line }) }

pub fn hand(x: Int, y: Int, width: Int, height: Int) -> Move {
  :hand_over(Area.at(Spot { x, y }, width, height))
}

// What the browser holds for someone who has made these moves.
pub fn save_after(number: PuzzleNumber, moves: [Move]) -> Text {
  puzzle = Puzzle(number)
  var logbook = Logbook()
  service = puzzle.after(moves)
  expect logbook.note(puzzle, service, Attempt {}, service)
  json.encode(logbook)
}

// Opens the page as someone who has made these moves would find it.
pub fn open_after(number: PuzzleNumber, moves: [Move]) -> BrowserTab {
  open_with_save(save_after(number, moves))
}

// Opens the page with the chef's game played up to its last move, when the towel is at its worst.
pub fn open_at_last_ticket(number: PuzzleNumber) -> BrowserTab {
  route = Puzzle(number).route
  open_after(number, route[..route.size - 1])
}

// A browser's layout rounds, so this allows half a pixel.
pub fn encloses(outer: BoundingBox, inner: BoundingBox) -> Bool {
  outer.x - 0.5 <= inner.x
    and outer.y - 0.5 <= inner.y
    and inner.x + inner.width <= outer.x + outer.width + 0.5
    and inner.y + inner.height <= outer.y + outer.height + 0.5
}

// Whether the target is drawn, and clear of every control but a notice's own button. The rail cuts
// off the tickets that are scrolled out of it, so it stands for their buttons.
pub fn covers_no_control(tab: BrowserTab, target: Str) -> Bool {
  boxes = tab.bounding_boxes(target)
  controls =
    tab.bounding_boxes(css(":is(button, a, input, #towel, #rail):not(#rail *, .unreadable-save *)"))
  not boxes.is_empty() and not controls.any(control => boxes.any(box => box.overlaps(control)))
}

fn face_names() -> List<Text> {
  var names = List<Text>()
  for side in ["back", "front"] {
    for column in "ABCDEF".chars {
      for row in 1..=5 { names.push("{side} {column}{row}") }
    }
  }

  names
}

// The faces that are drawn on top of the towel, sorted by name.
pub fn faces_on_top(tab: BrowserTab) -> List<Text> {
  face_names().filter(name => tab.count(css("#towel [data-face='{name}']")) > 0)
}

// Moves the pointer to a place on the counter's grid, where a fresh towel starts at (0, 0).
pub fn point_on_towel(tab: BrowserTab, x: F64, y: F64) {
  tab.point_at(css("#towel"), 100.0 * x, 100.0 * y)
}

pub fn click_towel(tab: BrowserTab, x: F64, y: F64) {
  point_on_towel(tab, x, y)
  tab.pointer_down()
  tab.pointer_up()
}

// The left, top, width and height of the patch that's drawn, in squares.
pub fn drawn_patch(tab: BrowserTab) -> List<Int> {
  ["x", "y", "width", "height"].map(name => {
    length = tab.attribute(css(".patch rect"), name)?.to_int() else panic("no patch is drawn")
    (length + 50).floor_div(100)
  })
}

pub fn verdict(tab: BrowserTab) -> Text { tab.texts(css(".verdict")).join("") }

// The tickets served, the folds made and the clean faces left, as the counter shows them.
pub fn standing(tab: BrowserTab) -> Text {
  figures = tab.texts(css(".score b, .chart .clean")).join(", ")
  "{tab.count(css(".stamp"))} served, {figures}"
}

// The ticket that's up, as in "3. Odile".
pub fn up(tab: BrowserTab) -> Text { tab.texts(css("#rail [aria-current] .who")).join("") }

pub fn says_with_hints(tab: BrowserTab) -> Bool { tab.has_text(css(".score"), "with hints") }

pub fn says_it_cant_save(tab: BrowserTab) -> Bool {
  tab.is_visible("Your changes couldn't be saved on this device.")
}

// Takes hold of the cloth at one place and pulls it to another, without letting go.
pub fn pull(tab: BrowserTab, from: (F64, F64), to: (F64, F64)) {
  point_on_towel(tab, from.0, from.1)
  tab.pointer_down()
  point_on_towel(tab, to.0, to.1)
}

// The chart's cells that match a selector, by their faces' names.
pub fn cells(tab: BrowserTab, selector: Str) -> Text {
  face_names()
    .filter(name => tab.count(css(".map {selector}[aria-label^='{name}:']")) > 0)
    .join(", ")
}

// An arrow can't be clicked until the cloth lies still.
pub fn click_all(tab: BrowserTab, labels: [Str]) {
  for label in labels {
    if label.starts_with("Fold the") and tab.count(css("#stage.moving")) > 0 { wait(1s) }
    tab.click(label)
  }

  wait(1s)
}

pub fn hold_key(tab: BrowserTab, key: Str, repeats: Int) {
  tab.key_down(key)
  for _ in 0..repeats { tab.key_repeat(key) }

  tab.key_up(key)
  wait(1s)
}

pub fn open_washing_line(tab: BrowserTab) { tab.click(css(".puzzle")) }

// Clicks a day of the week that the open washing line shows.
pub fn click_day(tab: BrowserTab, day: Day) {
  tab.click(css(".week li:nth-child({Int(day) + 1}) a"))
}

// Goes to another day of the same week, without loading the page and losing what isn't saved.
pub fn go_to(tab: BrowserTab, day: Day) {
  open_washing_line(tab)
  click_day(tab, day)
}

// What the washing line says under each puzzle of the week.
pub fn washing_line(tab: BrowserTab) -> List<Text> {
  open_washing_line(tab)
  wait(1s)
  captions = tab.texts(css(".week li small"))
  tab.click("Close")
  captions
}

pub fn monday_caption(tab: BrowserTab) -> Text { washing_line(tab)[0] }

// The first Monday in two folds, with each patch as it's first offered.
pub const short_game = [
  "Hand it to Wen", "Turn over", "Fold the left 2 columns over", "Hand it to Bashir", "Unfold",
  "Hand it to Odile", "Fold the bottom 2 rows over", "Hand it to Wen",
]

// Gets through the first Monday with two folds, as the chef does. The last cook is left waiting.
pub fn play_to_last_ticket(tab: BrowserTab) { click_all(tab, short_game[..short_game.size - 1]) }

pub fn finish_monday(tab: BrowserTab) {
  play_to_last_ticket(tab)
  tab.click(short_game[short_game.size - 1])
  wait(3s)
}

// Opens the first banquet after the chef's first hand-overs, and the folds that led up to them.
pub fn open_banquet_after(served: Size) -> BrowserTab {
  banquet = Puzzle(banquet_in(1))
  var moves = List<Move>()
  for move in banquet.route {
    if moves.count(made => made is :serve(_, _)) < served { moves.push(move) }
  }

  open_after(banquet.number, moves)
}
