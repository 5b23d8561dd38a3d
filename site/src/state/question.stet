// The questions that are asked before moves are dropped. A yes is only to what was asked about.
import storage
import widgets/dialog
import ./game { Position }

pub type Answer = yes | no | lapsed

// The position that the open question is about. It's none once another tab has changed it.
var asked_about: Position? = none

// A change counts even if it's put back, and this hears of it even when the storage is full.
live other_tabs = storage.watch(game.save_key, on.outside_change: lapse_if_changed())

fn lapse_if_changed() {
  if @asked_about is some(position) and position != game.position() { @asked_about = none }
}

// Asks whether to take back moves of the game that's on show.
pub fn ask(title: Str, detail: Str, accept: Str) -> Answer {
  @asked_about = game.position()
  is_accepted = await dialog.confirm(title, detail: detail, accept: accept)
  position = @asked_about.take()
  if not is_accepted { return :no }

  // A tab that was asleep hasn't heard of the change.
  if position == game.position() { :yes } else { :lapsed }
}
