// Every question that's asked before moves are dropped, and what a yes to it does. A yes is only to
// what was asked about.
import storage
import widgets/dialog
import ../rules/calendar { PuzzleNumber }
import ../rules/service { Move, Service }
import ../words
import ./game
import ./saving

pub type Answer = yes | no | lapsed

pub fn ask_to_start_over() {
  detail = "This evening’s moves will be lost. The tickets stay the same."
  if await ask("Start over with a fresh towel?", detail, "Fresh towel") == :yes {
    game.start_over()
  }
}

// Asks whether to keep just this many moves, and have this ticket up again.
pub fn ask_to_go_back(moves: Size, ticket: Size) -> Answer {
  detail = words.cost_of_going_back(game.service.moves.size - moves)
  answer = await ask("Go back to ticket {ticket + 1}?", detail, "Take back")
  if answer == :yes {
    game.rewind(moves)
    game.choose(ticket)
  }

  answer
}

// Asks whether to drop the moves that another tab has outplayed. The yes holds however far that tab
// plays on, unless more puzzles' moves would go by then.
pub action ask_to_give_way() {
  skip if running

  named = game.outplayed()
  cost = words.cost_of_giving_way(named)
  if await dialog.confirm("Show the saved game?", detail: cost, accept: "Show saved game")
      and game.outplayed().all(number => named.has(number)) {
    game.give_way()
  }
}

// Asks whether to take back moves of the game that's on show. It's `pub` for app.stet's claims.
pub fn ask(title: Str, detail: Str, accept: Str) -> Answer {
  position = current_position()
  @asked_about = position
  cost = if position.outplayed.is_empty() {
    "{detail}"
  } else {
    "{detail} {words.cost_of_giving_way(position.outplayed)}"
  }

  is_accepted = await dialog.confirm(title, detail: cost, accept: accept)
  has_heard_of_change = @asked_about.take() is none
  if not is_accepted { return :no }

  // A tab that was asleep has heard nothing.
  if has_heard_of_change or position != current_position() { :lapsed } else { :yes }
}

// The game as this tab shows it, and as it's stored. Another tab's Undo doesn't change `shown`, and
// its hint changes nothing.
data Position {
  shown: Service,
  stored: List<Move>,
  attempt_number: Int,
  outplayed: List<PuzzleNumber>,
}

fn current_position() -> Position {
  (stored, number) = (saving.read_stored(), game.puzzle.number)
  Position {
    shown: game.service,
    stored: stored.moves_in(number),
    attempt_number: stored.attempt_at(number).number,
    outplayed: game.outplayed(),
  }
}

// The position that the open question is about. It's none once another tab has changed it.
var asked_about: Position? = none

// A change counts even if it's put back, and this hears of it even when the storage is full.
live other_tabs = storage.watch(saving.key, on.outside_change: lapse_if_changed())

fn lapse_if_changed() {
  if @asked_about is some(position) and position != current_position() { @asked_about = none }
}
