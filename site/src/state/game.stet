// The game that's on show, and all that changes it. Each move is saved before it's shown.
import ../rules/calendar { PuzzleNumber }
import ../rules/choice { Choice }
import ../rules/grid { Area }
import ../rules/logbook { Logbook }
import ../rules/puzzle { Puzzle }
import ../rules/service { Move, Service }
import ./address
import ./motion
import ./saving

pub var puzzle = Puzzle(address.puzzle_to_open())
pub var service = saving.logbook.game_in(@puzzle)
pub var choice = Choice()

// The attempt that's on show. It differs from the saved one if another tab has started over.
var attempt = saving.logbook.attempt_at(@puzzle.number)

pub live is_hinted = @attempt.is_hinted()

// Whether this tab has the only copy of something that it has played. The slot keeps its last value
// when the save is damaged, though not when it's erased.
pub live has_unsaved_play = saving.has_failed
  or (saving.is_unreadable and saving.logbook != Logbook())
  or saving.logbook.has_lost(@puzzle.number, @service.moves, @attempt)

pub live is_banquet = @service.queue.rules == :banquet

pub live bounds = @service.towel.lay.bounds()

task follow_address {
  restart on address.asked_for

  number = address.puzzle_to_open()
  if number == @puzzle.number { return }
  @puzzle = Puzzle(number)
  resume()
}

// Shows the game that the logbook has for this puzzle.
fn resume() {
  motion.stop()
  show(saving.logbook.game_in(@puzzle))
}

fn show(next: Service) {
  @choice = @choice.carried_over(@service, next)
  @service = next
  @attempt = saving.logbook.attempt_at(@puzzle.number)
}

task follow_other_tabs {
  run while saving.outside_changes > 0
  restart on saving.outside_changes

  catch_up()
}

// Takes up the moves and hints that another tab has had. A saved game that's only shorter is left
// alone, since the save may have been erased, and then this tab has the only copy.
fn catch_up() {
  if saving.logbook.is_ahead_of(@puzzle, @service) { resume() }
  @attempt = saving.logbook.attempt_shown(@puzzle.number, @service.moves, @attempt)
}

pub fn choose(number: Size) { @choice.choose(@service.queue, number) }

pub fn pick(area: Area?) {
  if area is some(patch) { @choice.pick(@service.towel, patch) }
}

pub fn play(move: Move) {
  var next = copy @service
  if next.play(move) { step_to(next) }
}

pub fn undo() {
  undone = @service.moves.last() else return
  earlier = @service.rewound(@service.moves.size - 1)
  step_to(earlier)

  // Undoing a banquet's hand-over chooses its cook, unless another tab's game was shown instead.
  if undone is :serve(number, _) and @service.moves == earlier.moves { choose(number) }
}

// Goes back to how things stood after this many moves, within the same attempt.
pub fn rewind(count: Size) {
  motion.stop()
  keep(@service.rewound(count))
}

fn step_to(next: Service) {
  if next.is_over() { motion.open_out(next.towel) } else { motion.show(@service.towel, next.towel) }
  keep(next)
}

fn keep(next: Service) {
  (tonight, shown, known) = (@puzzle, @service, @attempt)
  if write((edit it) => it.note(tonight, shown, known, next)) { show(next) }
}

// This and `play_again` do the same. They have two names because app.stet claims that the player
// has agreed to every call of this one, which drops a game that isn't finished.
pub fn start_over() { begin_attempt() }

// At closing time the game is in the logbook, or a better one is, so there's no need to ask.
pub fn play_again() { begin_attempt() }

fn begin_attempt() {
  (tonight, shown) = (@puzzle, @service)
  if write((edit it) => it.start_over(tonight, shown)) { resume() }
}

// Marks the attempt as hinted. It returns false if the game has moved on, so that the hint is
// stale.
pub fn note_hint() -> Bool {
  (tonight, shown) = (@puzzle, @service)
  is_noted = write((edit it) => it.note_hint(tonight, shown))
  @attempt = saving.logbook.attempt_at(@puzzle.number)
  is_noted
}

// The puzzles in which the next save would drop moves that only this tab has, because another tab
// has played on there.
pub fn outplayed() -> List<PuzzleNumber> { saving.outplayed(@puzzle, @service) }

// Takes up the saved games in place of those that are outplayed, and saves the rest.
pub fn give_way() {
  // Any write begins by taking up the saved games, so one that adds nothing does just that.
  _ = write((edit _) => true)
  catch_up()
}

// Saves a note in the logbook, which refuses it if another tab has played on.
fn write(note: pure fn(edit Logbook) -> Bool) -> Bool {
  is_noted = saving.write(note)

  // A tab that was asleep, or couldn't save, only finds out here that the game has moved on.
  if not is_noted { resume() }
  is_noted
}
