// The questions that are asked before moves are dropped. A yes is only to what was asked about.
import storage
import widgets/dialog
import ../words
import ./game { Position }
import ./saving

pub type Answer = yes | no | lapsed

// The position that the open question is about. It's none once another tab has changed it.
var asked_about: Position? = none

// A change counts even if it's put back, and this hears of it even when the storage is full.
live other_tabs = storage.watch(saving.key, on.outside_change: lapse_if_changed())

fn lapse_if_changed() {
  if @asked_about is some(position) and position != game.position() { @asked_about = none }
}

// Asks whether to take back moves of the game that's on show.
pub fn ask(title: Str, detail: Str, accept: Str) -> Answer {
  position = game.position()
  @asked_about = position
  cost = if position.outplayed.is_empty() {
    "{detail}"
  } else {
    "{detail} {words.cost_of_giving_way(position.outplayed)}"
  }

  is_accepted = await dialog.confirm(title, detail: cost, accept: accept)
  has_heard_of_change = @asked_about.take() is none
  if not is_accepted { return :no }

  // A tab that was asleep has heard nothing.
  if has_heard_of_change or position != game.position() { :lapsed } else { :yes }
}

// Asks whether to drop the moves that another tab has outplayed. The yes holds however far that tab
// plays on, unless more puzzles' moves would go by then.
pub action offer_saved_game() {
  skip if running

  named = game.outplayed()
  cost = words.cost_of_giving_way(named)
  if await dialog.confirm("Show the saved game?", detail: cost, accept: "Show saved game")
      and game.outplayed().all(number => named.has(number)) {
    game.give_way()
  }
}
